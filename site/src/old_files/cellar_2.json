{"title":"The Cellar Club",
"code":{"stet_version":2,"standing_area":0.50,"seated_area":0.75,"tables_area":1.50,"classroom_area":2.00,
"workplace_area":6.00,"storage_area":30.00,"door_width_each":5.00,"corridor_width_each":5.00,
"narrowest_door":750,"single_exit_allowance":60,"longest_walk":45.0,"longest_dead_end":18.0},
"floor":{"spaces":[
{"stet_version":2,"name":"Dance floor","use":"standing","length":10.00,"width":8.00,"may_have_more_doors":false},
{"stet_version":2,"name":"Lobby","use":"corridor","length":3.00,"width":2.00,"may_have_more_doors":false},
{"stet_version":2,"name":"Bar","use":"standing","length":7.00,"width":5.00,"may_have_more_doors":false}],
"doors":[
{"letter":0,"from":0,"to":{"space":1},"width":1200,"is_locked":false},
{"letter":1,"from":1,"to":"outside","width":1400,"is_locked":false},
{"letter":2,"from":0,"to":{"space":2},"width":1500,"is_locked":false},
{"letter":3,"from":2,"to":{"space":1},"width":900,"is_locked":false},
{"letter":4,"from":2,"to":"outside","width":1200,"is_locked":true}]},
"question":"finished"}
