{"garden":{"plot":"classic","bench":[{"id":0,"genome":{"a":[5,5],"b":[4,5],"c":[5,0],"pigment":["red","white"],"cut":["smooth","smooth"]},"origin":"heirloom","shows_left":3,"is_known":true},{"id":1,"genome":{"a":[5,7],"b":[5,5],"c":[4,0],"pigment":["red","yellow"],"cut":["smooth","toothed"]},"origin":"heirloom","shows_left":3,"is_known":true},{"id":2,"genome":{"a":[3,7],"b":[4,6],"c":[3,2],"pigment":["yellow","white"],"cut":["smooth","smooth"]},"origin":"heirloom","shows_left":3,"is_known":true}],"tray":[{"id":3,"genome":{"a":[5,5],"b":[5,5],"c":[0,0],"pigment":["red","red"],"cut":["smooth","smooth"]},"origin":{"seed":["Mabel","Albert"]},"shows_left":3,"is_known":false},{"id":4,"genome":{"a":[5,7],"b":[5,5],"c":[5,0],"pigment":["red","red"],"cut":["smooth","smooth"]},"origin":{"seed":["Mabel","Albert"]},"shows_left":3,"is_known":false},{"id":5,"genome":{"a":[5,7],"b":[5,5],"c":[0,4],"pigment":["red","yellow"],"cut":["smooth","smooth"]},"origin":{"seed":["Mabel","Albert"]},"shows_left":3,"is_known":false},{"id":6,"genome":{"a":[5,5],"b":[5,5],"c":[0,4],"pigment":["red","yellow"],"cut":["smooth","toothed"]},"origin":{"seed":["Mabel","Albert"]},"shows_left":3,"is_known":false},{"id":7,"genome":{"a":[5,5],"b":[5,5],"c":[0,4],"pigment":["white","yellow"],"cut":["smooth","toothed"]},"origin":{"seed":["Mabel","Albert"]},"shows_left":3,"is_known":false},{"id":8,"genome":{"a":[5,7],"b":[4,5],"c":[0,0],"pigment":["red","yellow"],"cut":["smooth","toothed"]},"origin":{"seed":["Mabel","Albert"]},"shows_left":3,"is_known":false},{"id":9,"genome":{"a":[5,7],"b":[5,5],"c":[5,0],"pigment":["white","red"],"cut":["smooth","toothed"]},"origin":{"seed":["Mabel","Albert"]},"shows_left":3,"is_known":false},{"id":10,"genome":{"a":[5,7],"b":[4,5],"c":[0,0],"pigment":["white","yellow"],"cut":["smooth","smooth"]},"origin":{"seed":["Mabel","Albert"]},"shows_left":3,"is_known":false},{"id":11,"genome":{"a":[6,7],"b":[4,6],"c":[5,3],"pigment":["blue","white"],"cut":["smooth","smooth"]},"origin":{"gift":"the vicar"},"shows_left":3,"is_known":true}],"cross":{"mother":{"a":[5,5],"b":[4,5],"c":[5,0],"pigment":["red","white"],"cut":["smooth","smooth"]},"father":{"a":[5,7],"b":[5,5],"c":[4,0],"pigment":["red","yellow"],"cut":["smooth","toothed"]}},"looks_left":3,"shows":[]},"record":1200,"records":[],"album":[["green_eye",{"id":3,"genome":{"a":[5,5],"b":[5,5],"c":[0,0],"pigment":["red","red"],"cut":["smooth","smooth"]},"origin":{"seed":["Mabel","Albert"]},"shows_left":3,"is_known":false}],["single",{"id":4,"genome":{"a":[5,7],"b":[5,5],"c":[5,0],"pigment":["red","red"],"cut":["smooth","smooth"]},"origin":{"seed":["Mabel","Albert"]},"shows_left":3,"is_known":false}],["semi_double",{"id":5,"genome":{"a":[5,7],"b":[5,5],"c":[0,4],"pigment":["red","yellow"],"cut":["smooth","smooth"]},"origin":{"seed":["Mabel","Albert"]},"shows_left":3,"is_known":false}]]}
