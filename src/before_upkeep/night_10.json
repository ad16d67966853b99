{"summary":{"night":10,"weather":{"fog":"mist","tide":"sw"},"arrived":0,"waited_offshore":12,"ran_aground":0,"perfect_nights_in_a_row":0},"ships":[{"ship":1,"name":"Halcyon","vessel":"coaster","temper":"bold","bound_for":"saltby","chart_edition":1,"outcome":"waited_offshore","ended_at":{"x":12,"y":23},"mistakes":[],"story":"The coaster Halcyon waited off Saltby until dawn. She saw no light all night."},{"ship":2,"name":"Good Intent","vessel":"coaster","temper":"careful","bound_for":"saltby","chart_edition":1,"outcome":"waited_offshore","ended_at":{"x":7,"y":23},"mistakes":[],"story":"The coaster Good Intent waited off Saltby until dawn. She saw no light all night."},{"ship":3,"name":"Osprey","vessel":"barque","temper":"careful","bound_for":"saltby","chart_edition":1,"outcome":"waited_offshore","ended_at":{"x":8,"y":23},"mistakes":[],"story":"The barque Osprey waited off Saltby until dawn. She saw no light all night."},{"ship":4,"name":"Isabel Grey","vessel":"coaster","temper":"careful","bound_for":"orrinmouth","chart_edition":1,"outcome":"waited_offshore","ended_at":{"x":20,"y":22},"mistakes":[],"story":"The coaster Isabel Grey waited off Orrinmouth until dawn. She saw no light all night."},{"ship":5,"name":"Northern Lass","vessel":"barque","temper":"careful","bound_for":"orrinmouth","chart_edition":1,"outcome":"waited_offshore","ended_at":{"x":19,"y":22},"mistakes":[],"story":"The barque Northern Lass waited off Orrinmouth until dawn. She saw no light all night."},{"ship":6,"name":"Jackdaw","vessel":"barque","temper":"bold","bound_for":"orrinmouth","chart_edition":1,"outcome":"waited_offshore","ended_at":{"x":26,"y":24},"mistakes":[],"story":"The barque Jackdaw waited off Orrinmouth until dawn. She saw no light all night."},{"ship":7,"name":"Late Again","vessel":"coaster","temper":"bold","bound_for":"sorrow_cove","chart_edition":1,"outcome":"waited_offshore","ended_at":{"x":45,"y":24},"mistakes":[],"story":"The coaster Late Again waited off Sorrow Cove until dawn. She saw no light all night."},{"ship":8,"name":"Second Thoughts","vessel":"coaster","temper":"bold","bound_for":"sorrow_cove","chart_edition":1,"outcome":"waited_offshore","ended_at":{"x":44,"y":25},"mistakes":[],"story":"The coaster Second Thoughts waited off Sorrow Cove until dawn. She saw no light all night."},{"ship":9,"name":"Three Brothers","vessel":"barque","temper":"careful","bound_for":"sorrow_cove","chart_edition":1,"outcome":"waited_offshore","ended_at":{"x":44,"y":25},"mistakes":[],"story":"The barque Three Brothers waited off Sorrow Cove until dawn. She saw no light all night."},{"ship":10,"name":"Albatross","vessel":"smack","temper":"careful","bound_for":"tarn","chart_edition":1,"outcome":"waited_offshore","ended_at":{"x":51,"y":21},"mistakes":[],"story":"The smack Albatross waited off Tarn until dawn. She saw no light all night."},{"ship":11,"name":"Patience","vessel":"smack","temper":"bold","bound_for":"tarn","chart_edition":1,"outcome":"waited_offshore","ended_at":{"x":55,"y":22},"mistakes":[],"story":"The smack Patience waited off Tarn until dawn. She saw no light all night."},{"ship":12,"name":"Violet","vessel":"barque","temper":"bold","bound_for":"tarn","chart_edition":1,"outcome":"waited_offshore","ended_at":{"x":54,"y":21},"mistakes":[],"story":"The barque Violet waited off Tarn until dawn. She saw no light all night."}],"lights":[{"site":"gull_ness","glimpsed":0,"identified":0,"mistaken":0,"unsure":0,"not_on_chart":0,"confused_with":[]},{"site":"the_maiden","glimpsed":0,"identified":0,"mistaken":0,"unsure":0,"not_on_chart":0,"confused_with":[]},{"site":"st_orrin","glimpsed":0,"identified":0,"mistaken":0,"unsure":0,"not_on_chart":0,"confused_with":[]}]}