{"pieces":[{"kind":"channel","x":0,"y":-1,"z":0,"facing":"north_east","storeys":4,"is_given":false},{"kind":"cascade","x":0,"y":-2,"z":-1,"facing":"south_west","storeys":4,"is_given":false},{"kind":"channel","x":0,"y":-3,"z":-1,"facing":"north_east","storeys":4,"is_given":false},{"kind":"bridge","x":0,"y":-4,"z":-1,"facing":"south_east","storeys":4,"is_given":false},{"kind":"channel","x":0,"y":-5,"z":-1,"facing":"north_east","storeys":4,"is_given":false},{"kind":"channel","x":0,"y":-6,"z":-1,"facing":"north_east","storeys":4,"is_given":false},{"kind":"wheel","x":-1,"y":-6,"z":-2,"facing":"south_east","storeys":4,"is_given":false},{"kind":"channel","x":-2,"y":-6,"z":-2,"facing":"north_west","storeys":4,"is_given":false},{"kind":"channel","x":-3,"y":-6,"z":-2,"facing":"north_west","storeys":4,"is_given":false},{"kind":"cascade","x":-4,"y":-6,"z":-3,"facing":"south_east","storeys":4,"is_given":false},{"kind":"channel","x":-5,"y":-6,"z":-3,"facing":"north_west","storeys":4,"is_given":false},{"kind":"waterfall","x":-6,"y":-6,"z":-18,"facing":"north_west","storeys":5,"is_given":false},{"kind":"house","x":-1,"y":-4,"z":-1,"facing":"north_east","storeys":4,"is_given":false},{"kind":"walkway","x":1,"y":-4,"z":-1,"facing":"north_east","storeys":4,"is_given":false},{"kind":"walkway","x":2,"y":-4,"z":-1,"facing":"south_east","storeys":4,"is_given":false},{"kind":"walkway","x":3,"y":-4,"z":-1,"facing":"south_east","storeys":4,"is_given":false},{"kind":"walkway","x":4,"y":-4,"z":-1,"facing":"south_east","storeys":4,"is_given":false},{"kind":"stair","x":5,"y":-4,"z":-1,"facing":"south_east","storeys":4,"is_given":false},{"kind":"stair","x":6,"y":-4,"z":0,"facing":"south_east","storeys":4,"is_given":false},{"kind":"walkway","x":7,"y":-4,"z":1,"facing":"south_east","storeys":4,"is_given":false},{"kind":"house","x":7,"y":-5,"z":1,"facing":"north_east","storeys":4,"is_given":false},{"kind":"stair","x":8,"y":-4,"z":1,"facing":"south_east","storeys":4,"is_given":false},{"kind":"walkway","x":9,"y":-4,"z":2,"facing":"south_east","storeys":4,"is_given":false},{"kind":"walkway","x":10,"y":-4,"z":2,"facing":"south_east","storeys":4,"is_given":false},{"kind":"walkway","x":10,"y":-3,"z":2,"facing":"south_west","storeys":4,"is_given":false},{"kind":"stair","x":10,"y":-2,"z":2,"facing":"south_west","storeys":4,"is_given":false},{"kind":"stair","x":10,"y":-1,"z":3,"facing":"south_west","storeys":4,"is_given":false},{"kind":"walkway","x":10,"y":0,"z":4,"facing":"south_west","storeys":4,"is_given":false},{"kind":"walkway","x":10,"y":1,"z":4,"facing":"south_west","storeys":4,"is_given":false},{"kind":"walkway","x":10,"y":2,"z":4,"facing":"south_west","storeys":4,"is_given":false},{"kind":"stair","x":9,"y":2,"z":4,"facing":"north_west","storeys":4,"is_given":false},{"kind":"stair","x":8,"y":2,"z":5,"facing":"north_west","storeys":4,"is_given":false},{"kind":"walkway","x":7,"y":2,"z":6,"facing":"north_west","storeys":4,"is_given":false},{"kind":"house","x":6,"y":2,"z":6,"facing":"north_west","storeys":4,"is_given":false},{"kind":"stair","x":7,"y":1,"z":6,"facing":"north_east","storeys":4,"is_given":false},{"kind":"stair","x":7,"y":0,"z":7,"facing":"north_east","storeys":4,"is_given":false},{"kind":"walkway","x":11,"y":-5,"z":14,"facing":"north_east","storeys":4,"is_given":false},{"kind":"tower","x":10,"y":-5,"z":2,"facing":"north_west","storeys":4,"is_given":false},{"kind":"walkway","x":12,"y":-5,"z":14,"facing":"south_east","storeys":4,"is_given":false},{"kind":"house","x":12,"y":-6,"z":14,"facing":"north_east","storeys":4,"is_given":false},{"kind":"walkway","x":13,"y":-5,"z":14,"facing":"south_east","storeys":4,"is_given":false},{"kind":"walkway","x":14,"y":-5,"z":14,"facing":"south_east","storeys":4,"is_given":false},{"kind":"walkway","x":14,"y":-4,"z":14,"facing":"south_west","storeys":4,"is_given":false},{"kind":"walkway","x":14,"y":-3,"z":14,"facing":"south_west","storeys":4,"is_given":false},{"kind":"walkway","x":14,"y":-2,"z":14,"facing":"south_west","storeys":4,"is_given":false},{"kind":"wheel","x":-1,"y":-7,"z":-2,"facing":"south_east","storeys":4,"is_given":false}]}
