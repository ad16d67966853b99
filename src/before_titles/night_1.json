{"summary":{"night":1,"weather":{"fog":"fog","tide":"e"},"arrived":0,"waited_offshore":12,"ran_aground":0,"perfect_nights_in_a_row":0,"damaged":[]},"ships":[{"ship":1,"name":"Osprey","vessel":"coaster","temper":"careful","bound_for":"saltby","chart_edition":0,"outcome":"waited_offshore","ended_at":{"x":10,"y":22},"mistakes":[],"story":"The coaster Osprey waited off Saltby until dawn. She saw no light all night."},{"ship":2,"name":"Second Thoughts","vessel":"barque","temper":"bold","bound_for":"saltby","chart_edition":0,"outcome":"waited_offshore","ended_at":{"x":7,"y":23},"mistakes":[],"story":"The barque Second Thoughts waited off Saltby until dawn. She saw no light all night."},{"ship":3,"name":"Kittiwake","vessel":"barque","temper":"bold","bound_for":"saltby","chart_edition":0,"outcome":"waited_offshore","ended_at":{"x":9,"y":20},"mistakes":[],"story":"The barque Kittiwake waited off Saltby until dawn. She saw no light all night."},{"ship":4,"name":"Violet","vessel":"barque","temper":"bold","bound_for":"orrinmouth","chart_edition":0,"outcome":"waited_offshore","ended_at":{"x":29,"y":20},"mistakes":[],"story":"The barque Violet waited off Orrinmouth until dawn. She saw St Orrin, but nothing on her chart fitted it."},{"ship":5,"name":"Dunlin","vessel":"barque","temper":"careful","bound_for":"orrinmouth","chart_edition":0,"outcome":"waited_offshore","ended_at":{"x":23,"y":21},"mistakes":[],"story":"The barque Dunlin waited off Orrinmouth until dawn. She saw no light all night."},{"ship":6,"name":"Jackdaw","vessel":"smack","temper":"careful","bound_for":"orrinmouth","chart_edition":1,"outcome":"waited_offshore","ended_at":{"x":24,"y":20},"mistakes":[],"story":"The smack Jackdaw waited off Orrinmouth until dawn. She saw no light all night."},{"ship":7,"name":"Young Tom","vessel":"smack","temper":"bold","bound_for":"sorrow_cove","chart_edition":1,"outcome":"waited_offshore","ended_at":{"x":43,"y":21},"mistakes":[],"story":"The smack Young Tom waited off Sorrow Cove until dawn. She saw no light all night."},{"ship":8,"name":"Undaunted","vessel":"smack","temper":"careful","bound_for":"sorrow_cove","chart_edition":1,"outcome":"waited_offshore","ended_at":{"x":45,"y":25},"mistakes":[],"story":"The smack Undaunted waited off Sorrow Cove until dawn. She saw no light all night."},{"ship":9,"name":"Halcyon","vessel":"smack","temper":"careful","bound_for":"sorrow_cove","chart_edition":1,"outcome":"waited_offshore","ended_at":{"x":41,"y":25},"mistakes":[],"story":"The smack Halcyon waited off Sorrow Cove until dawn. She saw no light all night."},{"ship":10,"name":"Razorbill","vessel":"smack","temper":"bold","bound_for":"tarn","chart_edition":1,"outcome":"waited_offshore","ended_at":{"x":48,"y":20},"mistakes":[],"story":"The smack Razorbill waited off Tarn until dawn. She saw no light all night."},{"ship":11,"name":"Isabel Grey","vessel":"coaster","temper":"careful","bound_for":"tarn","chart_edition":0,"outcome":"waited_offshore","ended_at":{"x":56,"y":20},"mistakes":[],"story":"The coaster Isabel Grey waited off Tarn until dawn. She saw no light all night."},{"ship":12,"name":"Good Intent","vessel":"smack","temper":"bold","bound_for":"tarn","chart_edition":1,"outcome":"waited_offshore","ended_at":{"x":46,"y":19},"mistakes":[],"story":"The smack Good Intent waited off Tarn until dawn. She saw no light all night."}],"lights":[{"site":"st_orrin","glimpsed":24,"identified":0,"mistaken":0,"unsure":0,"not_on_chart":24,"confused_with":[]}]}