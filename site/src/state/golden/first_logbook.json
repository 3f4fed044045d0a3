{"visits":[{"level":{"beach":20270108},"plays":[{"card":0,"cell":1},{"card":0,"cell":7},{"card":3,"cell":2},{"card":0,"cell":8},{"card":0,"cell":3},{"card":0,"cell":9},{"card":0,"cell":23},{"card":0,"cell":10},{"card":0,"cell":25},{"card":0,"cell":4},{"card":0,"cell":6},{"card":0,"cell":11},{"card":0,"cell":12},{"card":0,"cell":19},{"card":0,"cell":13},{"card":0,"cell":26},{"card":0,"cell":27},{"card":0,"cell":32},{"card":0,"cell":31},{"card":0,"cell":14},{"card":0,"cell":21},{"card":0,"cell":28},{"card":0,"cell":33},{"card":0,"cell":29}],"best_chain":7,"best_joy":1453},{"level":{"puzzle":3},"plays":[{"card":0,"cell":17},{"card":0,"cell":18},{"card":0,"cell":0}],"best_chain":5,"best_joy":105}]}
