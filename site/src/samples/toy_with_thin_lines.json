{"figure":{"creature":"toast"},"face":{"eyes":[],"pupil_size":"usual"},"put_away":[{"figure":{"doodle":{"strokes":[{"crayon":"yellow","points":[[-100,-70],[100,-70],[100,70],[-100,70],[-100,-60]]},{"crayon":"red","points":[[200,-205],[200,205]]}]}},"face":{"eyes":[{"socket":{"x":-80,"y":-10,"radius":30},"pupil":{"place":{"x":-0.07426845090246936,"y":0.4741183472515565},"roll":5.932867361340071}},{"socket":{"x":-10,"y":-10,"radius":35},"pupil":{"place":{"x":-0.15091156671854392,"y":0.45555428768759765},"roll":5.846422905495099}},{"socket":{"x":147,"y":100,"radius":20},"pupil":{"place":{"x":-0.14677857130426114,"y":0.45690268220473373},"roll":5.87729756362944}},{"socket":{"x":110,"y":100,"radius":12},"pupil":{"place":{"x":0.007230692874007607,"y":0.47984552418519205},"roll":6.15095404419092}}],"pupil_size":"huge"}}]}
