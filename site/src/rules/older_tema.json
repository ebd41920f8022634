{"name":"Tema port gate","route":[{"place":{"x":-2,"y":21},"bearing":90},{"place":{"x":13,"y":21},"bearing":90},{"place":{"x":27.5,"y":7}},{"place":{"x":30,"y":-9}},{"place":{"x":44,"y":-16},"bearing":90},{"place":{"x":60,"y":-16},"bearing":90}],"vehicles":[{"name":"40 ft container","tractor":{"wheelbase":3.8,"front_overhang":1.4,"rear_overhang":0.9,"width":2.5},"steering_limit":38,"trailer":{"unit":{"wheelbase":8.6,"front_overhang":0.9,"rear_overhang":2.9,"width":2.5},"hitch_offset":0.5,"hitch_limit":70},"paint":"blue","is_selected":false},{"name":"20 ft container","tractor":{"wheelbase":3.8,"front_overhang":1.4,"rear_overhang":0.9,"width":2.5},"steering_limit":38,"trailer":{"unit":{"wheelbase":5.4,"front_overhang":0.8,"rear_overhang":1.2,"width":2.5},"hitch_offset":0.5,"hitch_limit":70},"paint":"teal","is_selected":true},{"name":"Rigid truck","tractor":{"wheelbase":5.6,"front_overhang":1.4,"rear_overhang":2.8,"width":2.5},"steering_limit":36,"paint":"violet","is_selected":false},{"name":"Low loader","tractor":{"wheelbase":4.2,"front_overhang":1.4,"rear_overhang":0.9,"width":2.5},"steering_limit":36,"trailer":{"unit":{"wheelbase":11.5,"front_overhang":1,"rear_overhang":2,"width":3},"hitch_offset":0.3,"hitch_limit":65},"paint":"ochre","is_selected":false}],"obstacles":[{"name":"Inspection booth","shape":{"booth":{"center":{"x":23.8,"y":4},"length":6,"width":2.6,"bearing":0}}},{"name":"West island","shape":{"curb":{"corners":[{"x":-20,"y":14},{"x":22,"y":14},{"x":22,"y":-8},{"x":-20,"y":-8}],"radius":8,"is_island":true}}},{"name":"East island","shape":{"curb":{"corners":[{"x":33,"y":14},{"x":64,"y":14},{"x":64,"y":-8},{"x":33,"y":-8}],"radius":9,"is_island":true}}},{"name":"Harbour Road curb","shape":{"curb":{"corners":[{"x":-20,"y":26},{"x":64,"y":26}],"radius":0,"is_island":false}}},{"name":"Container stack","shape":{"booth":{"center":{"x":42,"y":-23.5},"length":24.4,"width":4.9,"bearing":90}}},{"name":"Customs shed","shape":{"booth":{"center":{"x":8,"y":-19},"length":18,"width":9,"bearing":90}}}],"margin":0.3}
