{"garden":{"bench":[{"id":29,"genome":{"a":[7,7],"b":[6,6],"c":[5,2],"pigment":["red","white"],"cut":["toothed","toothed"]},"origin":{"gift":"the postman"},"shows_left":2,"is_known":true}],"tray":[],"looks_left":3,"shows":[{"year":1,"plants":[{"id":0,"genome":{"a":[5,5],"b":[4,5],"c":[5,0],"pigment":["red","white"],"cut":["smooth","smooth"]},"origin":"heirloom","shows_left":3,"is_known":true},{"id":1,"genome":{"a":[5,7],"b":[5,5],"c":[4,0],"pigment":["red","yellow"],"cut":["smooth","toothed"]},"origin":"heirloom","shows_left":3,"is_known":true},{"id":2,"genome":{"a":[3,7],"b":[4,6],"c":[3,2],"pigment":["yellow","white"],"cut":["smooth","smooth"]},"origin":"heirloom","shows_left":3,"is_known":true},{"id":3,"genome":{"a":[5,5],"b":[5,5],"c":[0,0],"pigment":["red","red"],"cut":["smooth","smooth"]},"origin":{"seed":["Mabel","Albert"]},"shows_left":3,"is_known":false}]},{"year":2,"plants":[{"id":0,"genome":{"a":[5,5],"b":[4,5],"c":[5,0],"pigment":["red","white"],"cut":["smooth","smooth"]},"origin":"heirloom","shows_left":2,"is_known":true},{"id":1,"genome":{"a":[5,7],"b":[5,5],"c":[4,0],"pigment":["red","yellow"],"cut":["smooth","toothed"]},"origin":"heirloom","shows_left":2,"is_known":true},{"id":2,"genome":{"a":[3,7],"b":[4,6],"c":[3,2],"pigment":["yellow","white"],"cut":["smooth","smooth"]},"origin":"heirloom","shows_left":2,"is_known":true},{"id":3,"genome":{"a":[5,5],"b":[5,5],"c":[0,0],"pigment":["red","red"],"cut":["smooth","smooth"]},"origin":{"seed":["Mabel","Albert"]},"shows_left":2,"is_known":true}]},{"year":3,"plants":[{"id":0,"genome":{"a":[5,5],"b":[4,5],"c":[5,0],"pigment":["red","white"],"cut":["smooth","smooth"]},"origin":"heirloom","shows_left":1,"is_known":true},{"id":1,"genome":{"a":[5,7],"b":[5,5],"c":[4,0],"pigment":["red","yellow"],"cut":["smooth","toothed"]},"origin":"heirloom","shows_left":1,"is_known":true},{"id":2,"genome":{"a":[3,7],"b":[4,6],"c":[3,2],"pigment":["yellow","white"],"cut":["smooth","smooth"]},"origin":"heirloom","shows_left":1,"is_known":true},{"id":3,"genome":{"a":[5,5],"b":[5,5],"c":[0,0],"pigment":["red","red"],"cut":["smooth","smooth"]},"origin":{"seed":["Mabel","Albert"]},"shows_left":1,"is_known":true},{"id":29,"genome":{"a":[7,7],"b":[6,6],"c":[5,2],"pigment":["red","white"],"cut":["toothed","toothed"]},"origin":{"gift":"the postman"},"shows_left":3,"is_known":true}]}]},"record":1200,"album":[["green_eye",{"id":3,"genome":{"a":[5,5],"b":[5,5],"c":[0,0],"pigment":["red","red"],"cut":["smooth","smooth"]},"origin":{"seed":["Mabel","Albert"]},"shows_left":3,"is_known":false}],["single",{"id":4,"genome":{"a":[5,7],"b":[5,5],"c":[5,0],"pigment":["red","red"],"cut":["smooth","smooth"]},"origin":{"seed":["Mabel","Albert"]},"shows_left":3,"is_known":false}],["semi_double",{"id":5,"genome":{"a":[5,7],"b":[5,5],"c":[0,4],"pigment":["red","yellow"],"cut":["smooth","smooth"]},"origin":{"seed":["Mabel","Albert"]},"shows_left":3,"is_known":false}]]}
