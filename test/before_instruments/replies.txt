/plans/06647b3b641268bf1512af96680cf2d7 {"id":"06647b3b641268bf1512af96680cf2d7","name":"P","created_at":"2027-01-07T13:58:20.433Z","scan":{"region":{"x":0.0000,"y":0.0000,"width":280.0000,"height":150.0000},"field_of_view":{"width":100.0000,"height":80.0000},"overlap":10.0000,"focus_points":[{"x":0.0000,"y":0.0000,"z":50.0000},{"x":200.0000,"y":0.0000,"z":52.0000},{"x":0.0000,"y":100.0000,"z":48.0000}]},"rows":2,"columns":3,"tile_count":6,"lowest_z":48.3000,"highest_z":51.5000}
/plans/06647b3b641268bf1512af96680cf2d7/tiles {"name":"P","rows":2,"columns":3,"tiles":[{"row":0,"column":0,"x":50.0000,"y":40.0000,"z":49.7000},{"row":0,"column":1,"x":140.0000,"y":40.0000,"z":50.6000},{"row":0,"column":2,"x":230.0000,"y":40.0000,"z":51.5000},{"row":1,"column":2,"x":230.0000,"y":110.0000,"z":50.1000},{"row":1,"column":1,"x":140.0000,"y":110.0000,"z":49.2000},{"row":1,"column":0,"x":50.0000,"y":110.0000,"z":48.3000}]}
