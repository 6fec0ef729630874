{"type":"FeatureCollection","features":[
{"type":"Feature","id":1,"properties":{},"geometry":{"type":"Polygon","coordinates":[[[1,0],[21,1],[20,11],[0,10],[1,0]]]}},
{"type":"Feature","id":2,"properties":{},"geometry":{"type":"Polygon","coordinates":[[[30,0],[38,0],[38,10],[30,10],[30,0]]]}},
{"type":"Feature","id":3,"properties":{},"geometry":{"type":"Polygon","coordinates":[[[38,0],[46,0],[46,10],[38,10],[38,0]]]}},
{"type":"Feature","id":4,"properties":{},"geometry":{"type":"Polygon","coordinates":[[[46,0],[54,0],[54,11],[46,11],[46,0]]]}},
{"type":"Feature","id":5,"properties":{},"geometry":{"type":"Polygon","coordinates":[[[5,24],[16,21],[18,29],[7,32],[5,24]]]}},
{"type":"Feature","id":6,"properties":{"building":"shed"},"geometry":{"type":"Polygon","coordinates":[[[40,20],[44,20],[44,26],[40,26],[40,20]]]}}
]}
