/plans/06647792cc82501c9446c7bc782a8982 {"id":"06647792cc82501c9446c7bc782a8982","name":"excess on both axes","created_at":"2027-01-07T09:36:27.026Z","scan":{"region":{"x":-120.5000,"y":33.2500,"width":280.0010,"height":171.0000},"field_of_view":{"width":100.0000,"height":80.0000},"overlap":10.0000,"focus_points":[{"x":0.0000,"y":0.0000,"z":50.0000},{"x":200.0000,"y":0.0000,"z":52.1250},{"x":0.0000,"y":100.0000,"z":48.0000},{"x":190.0000,"y":110.0000,"z":50.7000},{"x":-90.0000,"y":60.0000,"z":47.3100}]},"rows":3,"columns":4,"tile_count":12,"lowest_z":45.1278,"highest_z":50.9955}
/plans/06647792cc82501c9446c7bc782a8982/tiles {"name":"excess on both axes","rows":3,"columns":4,"tiles":[{"row":0,"column":0,"x":-115.4995,"y":48.7500,"z":47.3205},{"row":0,"column":1,"x":-25.4995,"y":48.7500,"z":48.5455},{"row":0,"column":2,"x":64.5005,"y":48.7500,"z":49.7705},{"row":0,"column":3,"x":154.5005,"y":48.7500,"z":50.9955},{"row":1,"column":3,"x":154.5005,"y":118.7500,"z":49.8991},{"row":1,"column":2,"x":64.5005,"y":118.7500,"z":48.6741},{"row":1,"column":1,"x":-25.4995,"y":118.7500,"z":47.4492},{"row":1,"column":0,"x":-115.4995,"y":118.7500,"z":46.2242},{"row":2,"column":0,"x":-115.4995,"y":188.7500,"z":45.1278},{"row":2,"column":1,"x":-25.4995,"y":188.7500,"z":46.3528},{"row":2,"column":2,"x":64.5005,"y":188.7500,"z":47.5778},{"row":2,"column":3,"x":154.5005,"y":188.7500,"z":48.8028}]}
/plans/06647792cc8e08f6b5653c22a7d99396 {"id":"06647792cc8e08f6b5653c22a7d99396","name":"halfway heights","created_at":"2027-01-07T09:36:27.029Z","scan":{"region":{"x":-4.0000,"y":-1.0000,"width":8.0000,"height":2.0000},"field_of_view":{"width":2.0000,"height":2.0000},"overlap":0.0000,"focus_points":[{"x":0.0000,"y":0.0000,"z":0.0000},{"x":20.0000,"y":0.0000,"z":0.0010},{"x":0.0000,"y":1.0000,"z":0.0000}]},"rows":1,"columns":4,"tile_count":4,"lowest_z":-0.0002,"highest_z":0.0002}
/plans/06647792cc8e08f6b5653c22a7d99396/tiles {"name":"halfway heights","rows":1,"columns":4,"tiles":[{"row":0,"column":0,"x":-3.0000,"y":0.0000,"z":-0.0002},{"row":0,"column":1,"x":-1.0000,"y":0.0000,"z":0.0000},{"row":0,"column":2,"x":1.0000,"y":0.0000,"z":0.0000},{"row":0,"column":3,"x":3.0000,"y":0.0000,"z":0.0002}]}
/plans/06647792cc9da8417964ad600636fbfe {"id":"06647792cc9da8417964ad600636fbfe","name":"one tile, at a metre","created_at":"2027-01-07T09:36:27.033Z","scan":{"region":{"x":-1.0000,"y":0.0000,"width":2.0000,"height":2.0000},"field_of_view":{"width":100.0000,"height":80.0000},"overlap":79.9990,"focus_points":[{"x":0.0000,"y":0.0000,"z":1000000.0000},{"x":1.0000,"y":0.0000,"z":1000000.0000},{"x":0.0000,"y":-20.0000,"z":999999.9990}]},"rows":1,"columns":1,"tile_count":1,"lowest_z":1000000.0000,"highest_z":1000000.0000}
/plans/06647792cc9da8417964ad600636fbfe/tiles {"name":"one tile, at a metre","rows":1,"columns":1,"tiles":[{"row":0,"column":0,"x":0.0000,"y":1.0000,"z":1000000.0000}]}
/plans/06647792cca57869fbc49aa983a08457 {"id":"06647792cca57869fbc49aa983a08457","name":"far away, and nearly in a line","created_at":"2027-01-07T09:36:27.035Z","scan":{"region":{"x":999990.0000,"y":999990.0000,"width":0.0030,"height":0.0050},"field_of_view":{"width":0.0030,"height":0.0030},"overlap":0.0020,"focus_points":[{"x":-1000000.0000,"y":-1000000.0000,"z":7.0000},{"x":1000000.0000,"y":1000000.0000,"z":7.0000},{"x":0.0010,"y":0.0000,"z":7.0010}]},"rows":3,"columns":1,"tile_count":3,"lowest_z":6.9980,"highest_z":7.0000}
/plans/06647792cca57869fbc49aa983a08457/tiles {"name":"far away, and nearly in a line","rows":3,"columns":1,"tiles":[{"row":0,"column":0,"x":999990.0015,"y":999990.0015,"z":7.0000},{"row":1,"column":0,"x":999990.0015,"y":999990.0025,"z":6.9990},{"row":2,"column":0,"x":999990.0015,"y":999990.0035,"z":6.9980}]}
/plans {"plans":[{"id":"06647792cca57869fbc49aa983a08457","name":"far away, and nearly in a line","created_at":"2027-01-07T09:36:27.035Z"},{"id":"06647792cc9da8417964ad600636fbfe","name":"one tile, at a metre","created_at":"2027-01-07T09:36:27.033Z"},{"id":"06647792cc8e08f6b5653c22a7d99396","name":"halfway heights","created_at":"2027-01-07T09:36:27.029Z"},{"id":"06647792cc82501c9446c7bc782a8982","name":"excess on both axes","created_at":"2027-01-07T09:36:27.026Z"}],"next":null}
