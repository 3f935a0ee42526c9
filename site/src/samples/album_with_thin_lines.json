[{"figure":{"doodle":{"strokes":[{"crayon":"yellow","points":[[-100,-70],[100,-70],[100,70],[-100,70],[-100,-60]]},{"crayon":"red","points":[[200,-205],[200,205]]}]}},"face":{"eyes":[{"socket":{"x":147,"y":100,"radius":20},"pupil":{"place":{"x":0.3196537877126202,"y":0.35794617751971475},"roll":6.223568181595622}},{"socket":{"x":110,"y":100,"radius":12},"pupil":{"place":{"x":0.24767497298050675,"y":0.41104880216235307},"roll":1.9873347457686816}}],"pupil_size":"huge"},"crowd":{"eyes":[{"socket":{"x":-80,"y":-10,"radius":30},"pupil":{"place":{"x":-0.16384369281973535,"y":-0.2028195620102086},"roll":0.7080209538687421}},{"socket":{"x":-10,"y":-10,"radius":35},"pupil":{"place":{"x":0.43589340580919556,"y":0.20075096207007312},"roll":4.265639644270458}},{"socket":{"x":147,"y":100,"radius":20},"pupil":{"place":{"x":0.3196537877126202,"y":0.35794617751971475},"roll":6.223568181595622}},{"socket":{"x":110,"y":100,"radius":12},"pupil":{"place":{"x":0.24767497298050675,"y":0.41104880216235307},"roll":1.9873347457686816}}],"pupil_size":"huge"}},{"figure":{"doodle":{"strokes":[{"crayon":"yellow","points":[[-100,-70],[100,-70],[100,70],[-100,70],[-100,-60]]},{"crayon":"red","points":[[200,-205],[200,205]]}]}},"face":{"eyes":[{"socket":{"x":147,"y":100,"radius":20},"pupil":{"place":{"x":0.06338237527684326,"y":-0.4733247170958591},"roll":3.366089763984366}},{"socket":{"x":110,"y":100,"radius":12},"pupil":{"place":{"x":0.006745276506573553,"y":-0.4705694592162566},"roll":1.1539445076793506}}],"pupil_size":"huge"},"crowd":{"eyes":[{"socket":{"x":-80,"y":-10,"radius":30},"pupil":{"place":{"x":0.22131490487297759,"y":-0.4258212334783986},"roll":5.6049803969291885}},{"socket":{"x":-10,"y":-10,"radius":35},"pupil":{"place":{"x":-0.4479945346931164,"y":-0.17206076509506205},"roll":0.1538440902216084}},{"socket":{"x":147,"y":100,"radius":20},"pupil":{"place":{"x":0.06338237527684326,"y":-0.4733247170958591},"roll":3.366089763984366}},{"socket":{"x":110,"y":100,"radius":12},"pupil":{"place":{"x":0.006745276506573553,"y":-0.4705694592162566},"roll":1.1539445076793506}}],"pupil_size":"huge"}},{"figure":{"doodle":{"strokes":[{"crayon":"yellow","points":[[-100,-70],[100,-70],[100,70],[-100,70],[-100,-60]]},{"crayon":"red","points":[[200,-205],[200,205]]}]}},"face":{"eyes":[{"socket":{"x":147,"y":100,"radius":20},"pupil":{"place":{"x":0.04925249560662423,"y":0.4773658991554795},"roll":2.3692508398104173}},{"socket":{"x":110,"y":100,"radius":12},"pupil":{"place":{"x":0.008901184645184667,"y":-0.4798174433176772},"roll":1.1393911311239178}}],"pupil_size":"huge"},"crowd":{"eyes":[{"socket":{"x":-80,"y":-10,"radius":30},"pupil":{"place":{"x":-0.24374423770489323,"y":-0.4133917713085984},"roll":5.928742054252193}},{"socket":{"x":-10,"y":-10,"radius":35},"pupil":{"place":{"x":0.2295244216752068,"y":0.41367104041098574},"roll":0.9922157880397935}},{"socket":{"x":147,"y":100,"radius":20},"pupil":{"place":{"x":0.04925249560662423,"y":0.4773658991554795},"roll":2.3692508398104173}},{"socket":{"x":110,"y":100,"radius":12},"pupil":{"place":{"x":0.008901184645184667,"y":-0.4798174433176772},"roll":1.1393911311239178}}],"pupil_size":"huge"}}]
