{"type":"FeatureCollection","features":[
{"type":"Feature","id":"school","properties":{"damage":"roof"},"geometry":{"type":"Polygon","coordinates":[[[0,0],[20,0],[20,10],[0,10],[0,0]]]}},
{"type":"Feature","id":"terrace","properties":{},"geometry":{"type":"Polygon","coordinates":[[[30,0],[54,0],[54,10],[30,10],[30,0]]]}},
{"type":"Feature","id":"mill","properties":{},"geometry":{"type":"Polygon","coordinates":[[[0,20],[10,20],[10,30],[0,30],[0,20]]]}},
{"type":"Feature","id":"chapel","properties":{},"geometry":{"type":"Polygon","coordinates":[[[30,20],[40,20],[40,30],[30,30],[30,20]]]}}
]}
