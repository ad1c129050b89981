[["missing_flight",{"pieces":[{"kind":"walkway","x":0,"y":0,"z":0,"facing":"north_east","storeys":4,"is_given":true},{"kind":"stair","x":0,"y":-1,"z":0,"facing":"north_east","storeys":4,"is_given":true},{"kind":"walkway","x":0,"y":-2,"z":1,"facing":"north_east","storeys":4,"is_given":true},{"kind":"walkway","x":0,"y":-3,"z":1,"facing":"north_east","storeys":4,"is_given":true},{"kind":"stair","x":1,"y":-3,"z":1,"facing":"south_east","storeys":4,"is_given":true},{"kind":"stair","x":2,"y":-3,"z":2,"facing":"south_east","storeys":4,"is_given":true},{"kind":"walkway","x":3,"y":-3,"z":3,"facing":"south_east","storeys":4,"is_given":true},{"kind":"walkway","x":4,"y":-3,"z":3,"facing":"south_east","storeys":4,"is_given":true},{"kind":"walkway","x":5,"y":-3,"z":3,"facing":"south_east","storeys":4,"is_given":true},{"kind":"walkway","x":5,"y":-2,"z":3,"facing":"south_west","storeys":4,"is_given":true},{"kind":"stair","x":5,"y":-1,"z":3,"facing":"south_west","storeys":4,"is_given":true},{"kind":"stair","x":5,"y":0,"z":4,"facing":"south_west","storeys":4,"is_given":true},{"kind":"walkway","x":5,"y":1,"z":5,"facing":"south_west","storeys":4,"is_given":true},{"kind":"walkway","x":5,"y":2,"z":5,"facing":"south_west","storeys":4,"is_given":true},{"kind":"walkway","x":4,"y":2,"z":5,"facing":"north_west","storeys":4,"is_given":true},{"kind":"stair","x":3,"y":2,"z":5,"facing":"north_west","storeys":4,"is_given":false}]}],["both_ways",{"pieces":[{"kind":"walkway","x":0,"y":0,"z":0,"facing":"north_east","storeys":4,"is_given":true},{"kind":"house","x":-1,"y":0,"z":0,"facing":"north_west","storeys":4,"is_given":true},{"kind":"walkway","x":1,"y":0,"z":0,"facing":"south_east","storeys":4,"is_given":true},{"kind":"stair","x":2,"y":0,"z":0,"facing":"south_east","storeys":4,"is_given":true},{"kind":"stair","x":3,"y":0,"z":1,"facing":"south_east","storeys":4,"is_given":true},{"kind":"walkway","x":4,"y":0,"z":2,"facing":"south_east","storeys":4,"is_given":true},{"kind":"walkway","x":5,"y":0,"z":2,"facing":"south_east","storeys":4,"is_given":true},{"kind":"house","x":5,"y":-1,"z":2,"facing":"north_east","storeys":4,"is_given":true},{"kind":"walkway","x":5,"y":1,"z":2,"facing":"south_west","storeys":4,"is_given":true},{"kind":"stair","x":5,"y":2,"z":2,"facing":"south_west","storeys":4,"is_given":true},{"kind":"stair","x":5,"y":3,"z":3,"facing":"south_west","storeys":4,"is_given":true},{"kind":"walkway","x":5,"y":4,"z":4,"facing":"south_west","storeys":4,"is_given":true},{"kind":"walkway","x":5,"y":5,"z":4,"facing":"south_west","storeys":4,"is_given":true},{"kind":"stair","x":4,"y":5,"z":4,"facing":"north_west","storeys":4,"is_given":false},{"kind":"walkway","x":3,"y":5,"z":5,"facing":"north_west","storeys":4,"is_given":false},{"kind":"walkway","x":2,"y":5,"z":5,"facing":"north_west","storeys":4,"is_given":false},{"kind":"stair","x":2,"y":4,"z":5,"facing":"north_east","storeys":4,"is_given":false},{"kind":"walkway","x":2,"y":3,"z":6,"facing":"north_east","storeys":4,"is_given":false}]}],["mill",{"pieces":[{"kind":"house","x":-1,"y":-7,"z":0,"facing":"north_east","storeys":4,"is_given":true},{"kind":"channel","x":0,"y":0,"z":0,"facing":"north_east","storeys":4,"is_given":true},{"kind":"channel","x":0,"y":-1,"z":0,"facing":"north_east","storeys":4,"is_given":true},{"kind":"wheel","x":0,"y":-2,"z":-1,"facing":"south_west","storeys":4,"is_given":true},{"kind":"channel","x":0,"y":-3,"z":-1,"facing":"north_east","storeys":4,"is_given":true},{"kind":"channel","x":0,"y":-4,"z":-1,"facing":"north_east","storeys":4,"is_given":true},{"kind":"channel","x":-1,"y":-4,"z":-1,"facing":"north_west","storeys":4,"is_given":true},{"kind":"cascade","x":-2,"y":-4,"z":-2,"facing":"south_east","storeys":4,"is_given":false},{"kind":"channel","x":-3,"y":-4,"z":-2,"facing":"north_west","storeys":4,"is_given":false},{"kind":"channel","x":-4,"y":-4,"z":-2,"facing":"north_west","storeys":4,"is_given":false},{"kind":"cascade","x":-4,"y":-3,"z":-3,"facing":"north_east","storeys":4,"is_given":false},{"kind":"channel","x":-4,"y":-2,"z":-3,"facing":"south_west","storeys":4,"is_given":false},{"kind":"channel","x":-4,"y":-1,"z":-3,"facing":"south_west","storeys":4,"is_given":false},{"kind":"channel","x":-3,"y":-1,"z":-3,"facing":"south_east","storeys":4,"is_given":false},{"kind":"channel","x":-2,"y":-1,"z":-3,"facing":"south_east","storeys":4,"is_given":false}]}],["triangle",{"pieces":[{"kind":"walkway","x":0,"y":0,"z":0,"facing":"north_east","storeys":4,"is_given":true},{"kind":"tower","x":0,"y":1,"z":0,"facing":"south_west","storeys":5,"is_given":true},{"kind":"walkway","x":1,"y":1,"z":15,"facing":"south_east","storeys":4,"is_given":false},{"kind":"walkway","x":2,"y":1,"z":15,"facing":"south_east","storeys":4,"is_given":false},{"kind":"walkway","x":3,"y":1,"z":15,"facing":"south_east","storeys":4,"is_given":false},{"kind":"walkway","x":4,"y":1,"z":15,"facing":"south_east","storeys":4,"is_given":false},{"kind":"walkway","x":5,"y":1,"z":15,"facing":"south_east","storeys":4,"is_given":false},{"kind":"walkway","x":5,"y":2,"z":15,"facing":"south_west","storeys":4,"is_given":false},{"kind":"walkway","x":5,"y":3,"z":15,"facing":"south_west","storeys":4,"is_given":false},{"kind":"walkway","x":5,"y":4,"z":15,"facing":"south_west","storeys":4,"is_given":false}]}],["great_fall",{"pieces":[{"kind":"channel","x":0,"y":0,"z":0,"facing":"north_east","storeys":4,"is_given":false},{"kind":"waterfall","x":0,"y":-1,"z":-15,"facing":"north_east","storeys":5,"is_given":true},{"kind":"channel","x":-1,"y":-1,"z":-15,"facing":"north_west","storeys":4,"is_given":false},{"kind":"wheel","x":-2,"y":-1,"z":-16,"facing":"south_east","storeys":4,"is_given":true},{"kind":"channel","x":-3,"y":-1,"z":-16,"facing":"north_west","storeys":4,"is_given":false},{"kind":"cascade","x":-4,"y":-1,"z":-17,"facing":"south_east","storeys":4,"is_given":false},{"kind":"channel","x":-5,"y":-1,"z":-17,"facing":"north_west","storeys":4,"is_given":false},{"kind":"channel","x":-6,"y":-1,"z":-17,"facing":"north_west","storeys":4,"is_given":false},{"kind":"channel","x":-6,"y":-2,"z":-17,"facing":"north_east","storeys":4,"is_given":false},{"kind":"cascade","x":-6,"y":-3,"z":-18,"facing":"south_west","storeys":4,"is_given":false},{"kind":"channel","x":-6,"y":-4,"z":-18,"facing":"north_east","storeys":4,"is_given":false},{"kind":"channel","x":-6,"y":-5,"z":-18,"facing":"north_east","storeys":4,"is_given":false}]}],["restless",{"pieces":[{"kind":"walkway","x":0,"y":0,"z":0,"facing":"north_east","storeys":4,"is_given":true},{"kind":"stair","x":1,"y":0,"z":0,"facing":"south_east","storeys":4,"is_given":true},{"kind":"stair","x":2,"y":0,"z":1,"facing":"south_east","storeys":4,"is_given":true},{"kind":"stair","x":3,"y":0,"z":2,"facing":"south_east","storeys":4,"is_given":true},{"kind":"stair","x":4,"y":0,"z":3,"facing":"south_east","storeys":4,"is_given":true},{"kind":"stair","x":5,"y":0,"z":4,"facing":"south_east","storeys":4,"is_given":true},{"kind":"walkway","x":6,"y":0,"z":5,"facing":"south_east","storeys":4,"is_given":true},{"kind":"stair","x":6,"y":1,"z":5,"facing":"south_west","storeys":4,"is_given":false},{"kind":"stair","x":6,"y":2,"z":6,"facing":"south_west","storeys":4,"is_given":false},{"kind":"stair","x":6,"y":3,"z":7,"facing":"south_west","storeys":4,"is_given":false},{"kind":"stair","x":6,"y":4,"z":8,"facing":"south_west","storeys":4,"is_given":false},{"kind":"stair","x":6,"y":5,"z":9,"facing":"south_west","storeys":4,"is_given":false},{"kind":"walkway","x":6,"y":6,"z":10,"facing":"south_west","storeys":4,"is_given":false},{"kind":"stair","x":5,"y":6,"z":10,"facing":"north_west","storeys":4,"is_given":false},{"kind":"walkway","x":4,"y":6,"z":11,"facing":"north_west","storeys":4,"is_given":false},{"kind":"stair","x":4,"y":5,"z":11,"facing":"north_east","storeys":4,"is_given":false}]}],["guild",{"pieces":[{"kind":"channel","x":0,"y":0,"z":0,"facing":"north_east","storeys":4,"is_given":false},{"kind":"channel","x":0,"y":-1,"z":0,"facing":"north_east","storeys":4,"is_given":false},{"kind":"wheel","x":0,"y":-2,"z":-1,"facing":"south_west","storeys":4,"is_given":true},{"kind":"channel","x":0,"y":-3,"z":-1,"facing":"north_east","storeys":4,"is_given":false},{"kind":"cascade","x":0,"y":-4,"z":-2,"facing":"south_west","storeys":4,"is_given":false},{"kind":"cascade","x":0,"y":-5,"z":-3,"facing":"south_west","storeys":4,"is_given":false},{"kind":"channel","x":0,"y":-6,"z":-3,"facing":"north_east","storeys":4,"is_given":false},{"kind":"channel","x":0,"y":-7,"z":-3,"facing":"north_east","storeys":4,"is_given":false},{"kind":"channel","x":-1,"y":-7,"z":-3,"facing":"north_west","storeys":4,"is_given":false},{"kind":"cascade","x":-2,"y":-7,"z":-4,"facing":"south_east","storeys":4,"is_given":false},{"kind":"wheel","x":-3,"y":-7,"z":-5,"facing":"south_east","storeys":4,"is_given":true},{"kind":"channel","x":-4,"y":-7,"z":-5,"facing":"north_west","storeys":4,"is_given":false},{"kind":"cascade","x":-5,"y":-7,"z":-6,"facing":"south_east","storeys":4,"is_given":false},{"kind":"channel","x":-6,"y":-7,"z":-6,"facing":"north_west","storeys":4,"is_given":false},{"kind":"channel","x":-7,"y":-7,"z":-6,"facing":"north_west","storeys":4,"is_given":false},{"kind":"channel","x":-7,"y":-6,"z":-6,"facing":"south_west","storeys":4,"is_given":false},{"kind":"wheel","x":-7,"y":-5,"z":-7,"facing":"north_east","storeys":4,"is_given":true},{"kind":"channel","x":-7,"y":-4,"z":-7,"facing":"south_west","storeys":4,"is_given":false},{"kind":"channel","x":-7,"y":-3,"z":-7,"facing":"south_west","storeys":4,"is_given":false},{"kind":"cascade","x":-6,"y":-3,"z":-8,"facing":"north_west","storeys":4,"is_given":false},{"kind":"cascade","x":-5,"y":-3,"z":-9,"facing":"north_west","storeys":4,"is_given":false},{"kind":"channel","x":-4,"y":-3,"z":-9,"facing":"south_east","storeys":4,"is_given":false}]}],["belfries",{"pieces":[{"kind":"walkway","x":0,"y":0,"z":0,"facing":"north_east","storeys":4,"is_given":false},{"kind":"tower","x":0,"y":1,"z":0,"facing":"south_west","storeys":4,"is_given":true},{"kind":"walkway","x":1,"y":1,"z":12,"facing":"south_east","storeys":4,"is_given":false},{"kind":"tower","x":2,"y":1,"z":12,"facing":"south_east","storeys":4,"is_given":true},{"kind":"walkway","x":3,"y":1,"z":24,"facing":"south_east","storeys":4,"is_given":false},{"kind":"walkway","x":4,"y":1,"z":24,"facing":"south_east","storeys":4,"is_given":false},{"kind":"house","x":4,"y":0,"z":24,"facing":"north_east","storeys":4,"is_given":true},{"kind":"stair","x":5,"y":1,"z":24,"facing":"south_east","storeys":4,"is_given":false},{"kind":"walkway","x":6,"y":1,"z":25,"facing":"south_east","storeys":4,"is_given":false},{"kind":"walkway","x":7,"y":1,"z":25,"facing":"south_east","storeys":4,"is_given":false},{"kind":"house","x":7,"y":0,"z":25,"facing":"north_east","storeys":4,"is_given":true},{"kind":"stair","x":8,"y":1,"z":25,"facing":"south_east","storeys":4,"is_given":false},{"kind":"walkway","x":9,"y":1,"z":26,"facing":"south_east","storeys":4,"is_given":false},{"kind":"house","x":9,"y":0,"z":26,"facing":"north_east","storeys":4,"is_given":true},{"kind":"walkway","x":9,"y":2,"z":26,"facing":"south_west","storeys":4,"is_given":false},{"kind":"stair","x":9,"y":3,"z":26,"facing":"south_west","storeys":4,"is_given":false},{"kind":"walkway","x":9,"y":4,"z":27,"facing":"south_west","storeys":4,"is_given":false},{"kind":"walkway","x":9,"y":5,"z":27,"facing":"south_west","storeys":4,"is_given":false},{"kind":"walkway","x":9,"y":6,"z":27,"facing":"south_west","storeys":4,"is_given":false},{"kind":"walkway","x":9,"y":7,"z":27,"facing":"south_west","storeys":4,"is_given":false},{"kind":"walkway","x":9,"y":8,"z":27,"facing":"south_west","storeys":4,"is_given":false}]}],["knot",{"pieces":[{"kind":"channel","x":0,"y":0,"z":1,"facing":"north_east","storeys":4,"is_given":false},{"kind":"channel","x":0,"y":-1,"z":1,"facing":"north_east","storeys":4,"is_given":false},{"kind":"wheel","x":0,"y":-2,"z":0,"facing":"south_west","storeys":4,"is_given":true},{"kind":"channel","x":0,"y":-3,"z":0,"facing":"north_east","storeys":4,"is_given":false},{"kind":"bridge","x":0,"y":-4,"z":0,"facing":"south_east","storeys":4,"is_given":true},{"kind":"channel","x":0,"y":-5,"z":0,"facing":"north_east","storeys":4,"is_given":false},{"kind":"channel","x":0,"y":-6,"z":0,"facing":"north_east","storeys":4,"is_given":false},{"kind":"channel","x":0,"y":-7,"z":0,"facing":"north_east","storeys":4,"is_given":false},{"kind":"channel","x":-1,"y":-7,"z":0,"facing":"north_west","storeys":4,"is_given":false},{"kind":"channel","x":-2,"y":-7,"z":0,"facing":"north_west","storeys":4,"is_given":false},{"kind":"bridge","x":-3,"y":-7,"z":0,"facing":"north_east","storeys":4,"is_given":true},{"kind":"channel","x":-4,"y":-7,"z":0,"facing":"north_west","storeys":4,"is_given":false},{"kind":"wheel","x":-5,"y":-7,"z":-1,"facing":"south_east","storeys":4,"is_given":true},{"kind":"cascade","x":-6,"y":-7,"z":-2,"facing":"south_east","storeys":4,"is_given":false},{"kind":"channel","x":-7,"y":-7,"z":-2,"facing":"north_west","storeys":4,"is_given":false},{"kind":"channel","x":-7,"y":-6,"z":-2,"facing":"south_west","storeys":4,"is_given":false},{"kind":"cascade","x":-7,"y":-5,"z":-3,"facing":"north_east","storeys":4,"is_given":false},{"kind":"cascade","x":-7,"y":-4,"z":-4,"facing":"north_east","storeys":4,"is_given":false},{"kind":"channel","x":-7,"y":-3,"z":-4,"facing":"south_west","storeys":4,"is_given":false},{"kind":"channel","x":-7,"y":-2,"z":-4,"facing":"south_west","storeys":4,"is_given":false},{"kind":"channel","x":-6,"y":-2,"z":-4,"facing":"south_east","storeys":4,"is_given":false},{"kind":"cascade","x":-5,"y":-2,"z":-5,"facing":"north_west","storeys":4,"is_given":false},{"kind":"channel","x":-4,"y":-2,"z":-5,"facing":"south_east","storeys":4,"is_given":false},{"kind":"channel","x":-3,"y":-2,"z":-5,"facing":"south_east","storeys":4,"is_given":false},{"kind":"walkway","x":-1,"y":-4,"z":0,"facing":"north_east","storeys":4,"is_given":false},{"kind":"walkway","x":-2,"y":-4,"z":0,"facing":"north_west","storeys":4,"is_given":false},{"kind":"walkway","x":-3,"y":-4,"z":0,"facing":"north_west","storeys":4,"is_given":false},{"kind":"walkway","x":-3,"y":-5,"z":0,"facing":"north_east","storeys":4,"is_given":false},{"kind":"walkway","x":-3,"y":-6,"z":0,"facing":"north_east","storeys":4,"is_given":false},{"kind":"walkway","x":-3,"y":-9,"z":1,"facing":"north_east","storeys":4,"is_given":false},{"kind":"stair","x":-3,"y":-8,"z":0,"facing":"north_east","storeys":4,"is_given":false},{"kind":"house","x":-3,"y":-10,"z":1,"facing":"north_east","storeys":4,"is_given":true},{"kind":"walkway","x":-2,"y":-9,"z":1,"facing":"south_east","storeys":4,"is_given":false},{"kind":"stair","x":-1,"y":-9,"z":1,"facing":"south_east","storeys":4,"is_given":false},{"kind":"stair","x":0,"y":-9,"z":2,"facing":"south_east","storeys":4,"is_given":false},{"kind":"walkway","x":1,"y":-9,"z":3,"facing":"south_east","storeys":4,"is_given":false},{"kind":"walkway","x":2,"y":-9,"z":3,"facing":"south_east","storeys":4,"is_given":false},{"kind":"house","x":2,"y":-10,"z":3,"facing":"north_east","storeys":4,"is_given":true},{"kind":"walkway","x":3,"y":-9,"z":3,"facing":"south_east","storeys":4,"is_given":false},{"kind":"walkway","x":4,"y":-9,"z":3,"facing":"south_east","storeys":4,"is_given":false},{"kind":"walkway","x":4,"y":-8,"z":3,"facing":"south_west","storeys":4,"is_given":false},{"kind":"stair","x":4,"y":-7,"z":3,"facing":"south_west","storeys":4,"is_given":false},{"kind":"stair","x":4,"y":-6,"z":4,"facing":"south_west","storeys":4,"is_given":false},{"kind":"walkway","x":4,"y":-5,"z":5,"facing":"south_west","storeys":4,"is_given":false},{"kind":"walkway","x":4,"y":-4,"z":5,"facing":"south_west","storeys":4,"is_given":false},{"kind":"walkway","x":4,"y":-3,"z":5,"facing":"south_west","storeys":4,"is_given":false},{"kind":"walkway","x":4,"y":-2,"z":5,"facing":"south_west","storeys":4,"is_given":false},{"kind":"stair","x":3,"y":-2,"z":5,"facing":"north_west","storeys":4,"is_given":false}]}]]
