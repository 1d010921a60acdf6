{"id":"old","place":"/mods/1/apply#batch","path":"/mods/1/apply","key":"1[]","presets":[],"changes":[[["marks"],"{\"kind\":\"list\",\"isOptional\":false,\"names\":[],\"parts\":[{\"kind\":\"record\",\"isOptional\":false,\"names\":[\"id\",\"revision\"],\"parts\":[{\"kind\":\"text\",\"isOptional\":false,\"names\":[],\"parts\":[],\"rowKey\":null,\"hasPassword\":false},{\"kind\":\"number\",\"isOptional\":false,\"names\":[],\"parts\":[],\"rowKey\":null,\"hasPassword\":false}],\"rowKey\":{\"typeName\":\"./site/src/batch_reading.BoardMark\",\"positions\":[0]},\"hasPassword\":false}],\"rowKey\":null,\"hasPassword\":false}",[0,"","",null,false,[]],[0,"","",null,false,[[0,"","",null,false,[[0,"BOARD","BOARD",null,false,[]],[0,"2","2",null,false,[]]]]]]],[["note"],"{\"kind\":\"text\",\"isOptional\":false,\"names\":[],\"parts\":[],\"rowKey\":null,\"hasPassword\":false}",[0,"","",null,false,[]],[0,"Half done","Half done",null,false,[]]],[["so_far"],"{\"kind\":\"record\",\"isOptional\":true,\"names\":[\"version\",\"boards\"],\"parts\":[{\"kind\":\"number\",\"isOptional\":false,\"names\":[],\"parts\":[],\"rowKey\":null,\"hasPassword\":false},{\"kind\":\"list\",\"isOptional\":false,\"names\":[],\"parts\":[{\"kind\":\"record\",\"isOptional\":false,\"names\":[\"id\",\"revision\"],\"parts\":[{\"kind\":\"text\",\"isOptional\":false,\"names\":[],\"parts\":[],\"rowKey\":null,\"hasPassword\":false},{\"kind\":\"number\",\"isOptional\":false,\"names\":[],\"parts\":[],\"rowKey\":null,\"hasPassword\":false}],\"rowKey\":{\"typeName\":\"./site/src/batch_reading.ReadBoard\",\"positions\":[0]},\"hasPassword\":false}],\"rowKey\":null,\"hasPassword\":false}],\"rowKey\":null,\"hasPassword\":false}",[5,"","",null,false,[[0,"","",null,false,[]],[0,"","",null,false,[]]],[[0,"","",null,false,[]],[0,"","",null,false,[]]]],[1,"","",null,false,[[0,"2","2",null,false,[]],[0,"","",null,false,[[0,"","",null,false,[[0,"0668a13e0d66e864cdaff0c504494032","0668a13e0d66e864cdaff0c504494032",null,false,[]],[0,"3","3",null,false,[]]]],[0,"","",null,false,[[0,"BOARD","BOARD",null,false,[]],[0,"2","2",null,false,[]]]],[0,"","",null,false,[[0,"0668a13e0e2268ad54b1b90e636e732e","0668a13e0e2268ad54b1b90e636e732e",null,false,[]],[0,"2","2",null,false,[]]]],[0,"","",null,false,[[0,"0668a13e0e7470e3422d8d7d55f55a22","0668a13e0e7470e3422d8d7d55f55a22",null,false,[]],[0,"2","2",null,false,[]]]],[0,"","",null,false,[[0,"0668a13e0ec29079ae7b3a80fb606d8b","0668a13e0ec29079ae7b3a80fb606d8b",null,false,[]],[0,"1","1",null,false,[]]]]]]]]]],"fields":{"note":[{"label":"Note","text":"Half done"}]},"changedAt":1803891613072}
