{"register":{
"depots":[
  [1,{"name":"Delft","spot":{"x":80,"y":180},"cleaning_days":1}],
  [2,{"name":"Gouda","spot":{"x":100,"y":180},"cleaning_days":1}],
  [3,{"name":"Assen","spot":{"x":230,"y":70},"cleaning_days":1}]],
"tours":[[4,{"name":"Cheese Trail","from":1,"to":2,"days":7}]],
"schedule":{
"bikes":[
  [1,{"model":{"kind":"city","frame":"m"},"home":1,"added_on":20878,
    "service":{"holds":[{"reason":"retired","since":20878,"back_on":20910}]},
    "trips":[],"corrections":[],"formerly":[]}],
  [2,{"model":{"kind":"city","frame":"m"},"home":1,"added_on":20909,"service":"in_service",
    "trips":[],"corrections":[],"formerly":[]}]],
"bookings":[
  [5,{"party":"Ann's party","tour":4,"journey":{"from":1,"to":2,"first":20882,"last":20885,"cleaning_days":1},
    "riders":[[1,{"name":"Ann","height":170,"kind":"city"}]]}],
  [6,{"party":"Bob's party","tour":4,"journey":{"from":1,"to":2,"first":20882,"last":20885,"cleaning_days":1},
    "riders":[[1,{"name":"Bob","height":170,"kind":"city"}]]}]]},
"next_id":7,"changed_on":20878,"van":{"limits":{"weekdays_off":[],"dates_off":[]},"booked":[]}},"is_sample":false}
