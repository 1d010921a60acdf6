{"id":"old","place":"/boards/BOARD/work#work","path":"/boards/BOARD/work","key":"BOARD[]","presets":[],"changes":[[["marks"],"{\"kind\":\"list\",\"isOptional\":false,\"names\":[],\"parts\":[{\"kind\":\"record\",\"isOptional\":false,\"names\":[\"verb\",\"number\",\"revision\"],\"parts\":[{\"kind\":\"parsed\",\"isOptional\":false,\"names\":[],\"parts\":[],\"rowKey\":null,\"hasPassword\":false},{\"kind\":\"number\",\"isOptional\":false,\"names\":[],\"parts\":[],\"rowKey\":null,\"hasPassword\":false},{\"kind\":\"number\",\"isOptional\":false,\"names\":[],\"parts\":[],\"rowKey\":null,\"hasPassword\":false}],\"rowKey\":{\"typeName\":\"./site/src/checklist.Mark\",\"positions\":[1]},\"hasPassword\":false}],\"rowKey\":null,\"hasPassword\":false}",[0,"","",null,false,[]],[0,"","",null,false,[[0,"","",null,false,[[0,"apply","apply",null,false,[]],[0,"1","1",null,false,[]],[0,"2","2",null,false,[]]]]]]],[["note"],"{\"kind\":\"text\",\"isOptional\":false,\"names\":[],\"parts\":[],\"rowKey\":null,\"hasPassword\":false}",[0,"","",null,false,[]],[0,"Lifted a pad.","Lifted a pad.",null,false,[]]],[["seen_revision"],"{\"kind\":\"number\",\"isOptional\":true,\"names\":[],\"parts\":[],\"rowKey\":null,\"hasPassword\":false}",[5,"","",null,false,[]],[1,"2","2",null,false,[]]]],"fields":{"note":[{"label":"Note","text":"Lifted a pad."}]},"changedAt":1803891603537}
