{"title":"Alder Green Village Hall",
"code":{"stet_version":2,"standing_area":0.50,"seated_area":0.75,"tables_area":1.50,"classroom_area":2.00,
"workplace_area":6.00,"storage_area":30.00,"door_width_each":5.00,"corridor_width_each":5.00,
"narrowest_door":750,"single_exit_allowance":60,"longest_walk":45.0,"longest_dead_end":18.0},
"floor":{"spaces":[
{"stet_version":2,"name":"Main hall","use":"standing","length":20.00,"width":12.00,"may_have_more_doors":false},
{"stet_version":2,"name":"Foyer","use":"corridor","length":5.00,"width":3.00,"may_have_more_doors":false},
{"stet_version":2,"name":"Side passage","use":"corridor","length":12.00,"width":1.40,"may_have_more_doors":false},
{"stet_version":2,"name":"Meeting room","use":"tables","length":9.00,"width":6.00,"may_have_more_doors":false},
{"stet_version":2,"name":"Kitchen","use":"workplace","length":6.00,"width":4.00,"may_have_more_doors":false}],
"doors":[
{"letter":0,"from":0,"to":{"space":1},"width":1600,"is_locked":false},
{"letter":1,"from":1,"to":"outside","width":1500,"is_locked":false},
{"letter":2,"from":0,"to":"outside","width":900,"is_locked":false},
{"letter":3,"from":0,"to":{"space":2},"width":1200,"is_locked":false},
{"letter":4,"from":2,"to":{"space":3},"width":850,"is_locked":false},
{"letter":5,"from":2,"to":{"space":4},"width":800,"is_locked":false},
{"letter":6,"from":4,"to":"outside","width":750,"is_locked":true},
{"letter":7,"from":2,"to":"outside","width":800,"is_locked":false}]},
"question":"finished"}
