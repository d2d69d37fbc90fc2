{"icons":[[0,{"name":"search","versions":["<svg><rect x='3' y='3' width='4' height='18'/></svg>"],"current":0,"is_locked":false}],[1,{"name":"key","versions":["<svg><rect x='3' y='3' width='6' height='18'/></svg>"],"current":0,"is_locked":false}],[2,{"name":"zoom-in","versions":["<svg><rect x='3' y='3' width='8' height='18'/></svg>"],"current":0,"is_locked":false}],[3,{"name":"zoom-out","versions":["<svg><rect x='3' y='3' width='10' height='18'/></svg>"],"current":0,"is_locked":false}],[4,{"name":"pin","versions":["<svg><rect x='3' y='3' width='12' height='18'/></svg>"],"current":0,"is_locked":false}],[5,{"name":"info","versions":["<svg><rect x='3' y='3' width='14' height='18'/></svg>"],"current":0,"is_locked":false}],[6,{"name":"alert","versions":["<svg><rect x='3' y='3' width='16' height='18'/></svg>"],"current":0,"is_locked":false}],[7,{"name":"clock","versions":["<svg><rect x='3' y='3' width='18' height='18'/></svg>"],"current":0,"is_locked":false}]],"screens":[[8,{"name":"Finder","size":16,"icons":[0,1,2,3,4,5,6,7]}]],"verdicts":[[{"first":0,"second":1,"size":16},[[{"first":0,"second":0},"distinct"]]],[{"first":0,"second":2,"size":16},[[{"first":0,"second":0},"confusable"]]],[{"first":0,"second":3,"size":16},[[{"first":0,"second":0},"confusable"]]],[{"first":0,"second":4,"size":16},[[{"first":0,"second":0},"confusable"]]],[{"first":0,"second":5,"size":16},[[{"first":0,"second":0},"distinct"]]],[{"first":0,"second":6,"size":16},[[{"first":0,"second":0},"distinct"]]],[{"first":0,"second":7,"size":16},[[{"first":0,"second":0},"distinct"]]],[{"first":1,"second":2,"size":16},[[{"first":0,"second":0},"confusable"]]],[{"first":1,"second":3,"size":16},[[{"first":0,"second":0},"confusable"]]],[{"first":1,"second":4,"size":16},[[{"first":0,"second":0},"confusable"]]],[{"first":1,"second":5,"size":16},[[{"first":0,"second":0},"distinct"]]],[{"first":1,"second":6,"size":16},[[{"first":0,"second":0},"distinct"]]],[{"first":1,"second":7,"size":16},[[{"first":0,"second":0},"distinct"]]],[{"first":2,"second":3,"size":16},[[{"first":0,"second":0},"distinct"]]],[{"first":2,"second":4,"size":16},[[{"first":0,"second":0},"distinct"]]],[{"first":2,"second":5,"size":16},[[{"first":0,"second":0},"distinct"]]],[{"first":2,"second":6,"size":16},[[{"first":0,"second":0},"distinct"]]],[{"first":2,"second":7,"size":16},[[{"first":0,"second":0},"distinct"]]],[{"first":3,"second":4,"size":16},[[{"first":0,"second":0},"distinct"]]],[{"first":3,"second":5,"size":16},[[{"first":0,"second":0},"distinct"]]],[{"first":3,"second":6,"size":16},[[{"first":0,"second":0},"distinct"]]],[{"first":3,"second":7,"size":16},[[{"first":0,"second":0},"distinct"]]],[{"first":4,"second":5,"size":16},[[{"first":0,"second":0},"distinct"]]],[{"first":4,"second":6,"size":16},[[{"first":0,"second":0},"distinct"]]],[{"first":4,"second":7,"size":16},[[{"first":0,"second":0},"distinct"]]],[{"first":5,"second":6,"size":16},[[{"first":0,"second":0},"confusable"]]],[{"first":5,"second":7,"size":16},[[{"first":0,"second":0},"confusable"]]],[{"first":6,"second":7,"size":16},[[{"first":0,"second":0},"distinct"]]]],"next_id":9}