{"attempts":{"stroll":{"notebook":{"frames":[{"x":0,"y":3,"radius":20,"turn":71},{"x":15,"y":11,"radius":5,"turn":0},{"x":11,"y":-15,"radius":5,"turn":0},{"x":-15,"y":-11,"radius":5,"turn":0}],"groups":[[1,0],[4,0],[2,3]]},"probes":[{"from":{"x":120,"y":60},"roll":419},{"from":{"x":120,"y":60},"roll":40},{"from":{"x":120,"y":60},"roll":6},{"from":{"x":120,"y":60},"roll":101},{"from":{"x":-35,"y":0},"roll":0},{"from":{"x":-35,"y":0},"roll":4},{"from":{"x":-35,"y":0},"roll":8},{"from":{"x":-35,"y":0},"roll":12},{"from":{"x":-35,"y":0},"roll":16},{"from":{"x":-35,"y":0},"roll":20}],"has_missed":true}},"stars":{"debut":3,"stroll":1}}
