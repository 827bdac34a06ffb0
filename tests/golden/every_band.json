[
  {"id":1,"contact":{"band":"m2190","zone":1,"points":3}},
  {"id":2,"contact":{"band":"m630","zone":2,"points":3}},
  {"id":3,"contact":{"band":"m560","zone":3,"points":3}},
  {"id":4,"contact":{"band":"m160","zone":4,"points":3}},
  {"id":5,"contact":{"band":"m80","zone":5,"points":3}},
  {"id":6,"contact":{"band":"m60","zone":6,"points":3}},
  {"id":7,"contact":{"band":"m40","zone":7,"points":3}},
  {"id":8,"contact":{"band":"m30","zone":8,"points":3}},
  {"id":9,"contact":{"band":"m20","zone":9,"points":3}},
  {"id":10,"contact":{"band":"m17","zone":10,"points":3}},
  {"id":11,"contact":{"band":"m15","zone":11,"points":3}},
  {"id":12,"contact":{"band":"m12","zone":12,"points":3}},
  {"id":13,"contact":{"band":"m10","zone":13,"points":3}},
  {"id":14,"contact":{"band":"m8","zone":14,"points":3}},
  {"id":15,"contact":{"band":"m6","zone":15,"points":3}},
  {"id":16,"contact":{"band":"m5","zone":16,"points":3}},
  {"id":17,"contact":{"band":"m4","zone":17,"points":3}},
  {"id":18,"contact":{"band":"m2","zone":18,"points":3}},
  {"id":19,"contact":{"band":"m1_25","zone":19,"points":3}},
  {"id":20,"contact":{"band":"cm70","zone":20,"points":3}},
  {"id":21,"contact":{"band":"cm33","zone":21,"points":3}},
  {"id":22,"contact":{"band":"cm23","zone":22,"points":3}},
  {"id":23,"contact":{"band":"cm13","zone":23,"points":3}},
  {"id":24,"contact":{"band":"cm9","zone":24,"points":3}},
  {"id":25,"contact":{"band":"cm6","zone":25,"points":3}},
  {"id":26,"contact":{"band":"cm3","zone":26,"points":3}},
  {"id":27,"contact":{"band":"cm1_25","zone":27,"points":3}},
  {"id":28,"contact":{"band":"mm6","zone":28,"points":3}},
  {"id":29,"contact":{"band":"mm4","zone":29,"points":3}},
  {"id":30,"contact":{"band":"mm2_5","zone":30,"points":3}},
  {"id":31,"contact":{"band":"mm2","zone":31,"points":3}},
  {"id":32,"contact":{"band":"mm1","zone":32,"points":3}},
  {"id":33,"contact":{"band":"submm","zone":33,"points":3}}
]
