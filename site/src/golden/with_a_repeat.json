{"attempts":{"debut":{"notebook":{"frames":[{"x":-11,"y":15,"radius":5,"turn":0,"is_flipped":false},{"x":18,"y":2,"radius":5,"turn":0,"is_flipped":false},{"x":-7,"y":-16,"radius":5,"turn":0,"is_flipped":false}],"groups":[[1,1]]},"probes":[{"from":{"x":0,"y":0},"roll":213},{"from":{"x":0,"y":0},"roll":48},{"from":{"x":0,"y":0},"roll":301}],"has_missed":false}},"stars":{}}
