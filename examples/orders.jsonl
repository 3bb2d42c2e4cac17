{"id":1,"customer":"Ada","status":"paid","items":[{"price":19.99,"quantity":3},{"price":4.5,"quantity":1}]}
{"id":2,"customer":"Bo","status":"refunded","items":[{"price":250,"quantity":1}]}
{"id":3,"customer":"Cy","status":"paid","items":[{"price":120,"quantity":1}]}
{"id":4,"customer":"Bo","status":"paid","items":[{"price":0.1,"quantity":3},{"price":80,"quantity":1}]}
{"id":5,"customer":"Ada","status":"open","items":[]}
{"id":6,"customer":"Ada","status":"paid","items":[{"price":35,"quantity":2}]}
