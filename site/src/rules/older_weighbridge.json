{"stet_version":2,"name":"Empty site","routes":[{"name":"Route 1","route":[{"place":{"x":0,"y":0},"bearing":90},{"place":{"x":50,"y":0}}],"ticks":[true]}],"vehicles":[{"name":"40 ft container","tractor":{"wheelbase":3.8,"front_overhang":1.4,"rear_overhang":0.9,"width":2.5},"steering_limit":38,"trailer":{"unit":{"wheelbase":8.6,"front_overhang":0.9,"rear_overhang":2.9,"width":2.5},"hitch_offset":0.5,"hitch_limit":70},"paint":"blue"}],"obstacles":[{"name":"North rail","shape":{"curb":{"corners":[{"x":20,"y":-1.45},{"x":38,"y":-1.45}],"radius":0,"is_island":false}}},{"name":"South rail","shape":{"curb":{"corners":[{"x":20,"y":1.5},{"x":38,"y":1.5}],"radius":0,"is_island":false}}},{"name":"Kiosk","shape":{"booth":{"center":{"x":45,"y":2.6},"length":4,"width":2,"bearing":90}}}],"margin":0.3}
