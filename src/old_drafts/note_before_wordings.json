{"id":"old","place":"/boards/BOARD/work#work","path":"/boards/BOARD/work","key":"BOARD[]","presets":[],"changes":[[["note"],"{\"kind\":\"text\",\"isOptional\":false,\"names\":[],\"parts\":[],\"rowKey\":null,\"hasPassword\":false}",[0,"","",null,false,[]],[0,"Lifted a pad.","Lifted a pad.",null,false,[]]]],"fields":{"note":[{"label":"Note","text":"Lifted a pad."}]},"changedAt":1803891600537}
