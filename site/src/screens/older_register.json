{"register":{
"depots":[
  [1,{"name":"Delft","spot":{"x":80,"y":180},"cleaning_days":1}],
  [2,{"name":"Gouda","spot":{"x":100,"y":180},"cleaning_days":1}],
  [3,{"name":"Assen","spot":{"x":230,"y":70},"cleaning_days":1}]],
"tours":[[4,{"name":"Cheese Trail","from":1,"to":2,"days":7}]],
"schedule":{
"bikes":[
  [1,{"model":{"kind":"city","frame":"m"},"home":1,"added_on":20878,"service":{"retired":20887},"trips":[
    {"journey":{"from":1,"to":2,"first":20880,"last":20886,"cleaning_days":1},"seat":{"booking":5,"rider":1}}]}],
  [2,{"model":{"kind":"city","frame":"m"},"home":1,"added_on":20878,"service":"in_service","trips":[
    {"journey":{"from":1,"to":2,"first":20880,"last":20886,"cleaning_days":1},"seat":{"booking":5,"rider":2}},
    {"journey":{"from":2,"to":1,"first":20888,"last":20894,"cleaning_days":1},"seat":{"booking":6,"rider":1}}]}],
  [3,{"model":{"kind":"city","frame":"m"},"home":1,"added_on":20878,"service":{"workshop":[20881,20885]},"trips":[
    {"journey":{"from":1,"to":3,"first":20889,"last":20889,"cleaning_days":0}},
    {"journey":{"from":3,"to":1,"first":20890,"last":20896,"cleaning_days":1},"seat":{"booking":7,"rider":1}}]}],
  [4,{"model":{"kind":"city","frame":"m"},"home":2,"added_on":20878,"service":{"retired":20881},"trips":[]}]],
"bookings":[
  [5,{"party":"Ann's party","tour":4,"journey":{"from":1,"to":2,"first":20880,"last":20886,"cleaning_days":1},
    "riders":[[1,{"name":"Ann","height":170,"kind":"city"}],[2,{"name":"Al","height":170,"kind":"city"}]]}],
  [6,{"party":"Bob's party","tour":4,"journey":{"from":2,"to":1,"first":20888,"last":20894,"cleaning_days":1},
    "riders":[[1,{"name":"Bob","height":170,"kind":"city"}]]}],
  [7,{"party":"Cy's party","tour":4,"journey":{"from":3,"to":1,"first":20890,"last":20896,"cleaning_days":1},
    "riders":[[1,{"name":"Cy","height":170,"kind":"city"}],[2,{"name":"Dee","height":190,"kind":"city"}]]}]]},
"next_id":8,"changed_on":20881},"is_sample":false}
