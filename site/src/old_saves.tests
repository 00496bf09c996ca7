// What earlier versions of the page saved, oldest first. Players may still have such saves, so
// these stay as literal text, whatever today's page would write.

// The first version saved only a postmark and trails. Parcel 119 is first class.
pub const save_from_first_version = """
  \{"current":119,"entries":[[119,\{"mark":"first_class","trails":[
  [2,3,2,2,1,1,0,0,3,3,2,3,2,3,2,3,3,0,0],
  [2,2,1,1,1,0,0,3],
  [3,2,2,2,1,1,0,1,0,0],
  [0,0,0,0,0,1,3,3,3,2,1,1,1,1],
  [3,2,2,1,1,0,0,0,1,1,1,1,2,1,0,0,0,3,3,1,2,1,1,1,1,0,0,0,0,1,1,2,1],
  [0,0,1,0,0,3,0,0,0,3,1,1,2,1,3,0,3,3,0,0,1,2,2,3,2],
  [1,0,0,3,2,3,2,2,2,2,1,1,1,0,0,3,3,0,3,3,0],
  [0,1,0,0,3,3,3,3,3,0,3,1,1,2,2,2,2,2,3,3]]}]]}
  """

// This is later, but still says nothing of help, which came with Nudge. Parcel 1 is first
// class, and Poppy has taken a step on parcel 2.
pub const save_from_before_nudge = """
  \{"current":2,"entries":[[1,\{"mark":"first_class","trails":[
  [3,3,3,0,0,0,0,3,0,3,0,0,0,0,0,3],
  [1,2,2,2,1,2,2,2,2,2,1,2,2,1,2,2,2,2,2,2,3,2,2,2,1,1,2,1],
  [0,1,1,2,2,3,3,3,0]]}],
  [2,\{"mark":"begun","trails":[[2],[],[],[]]}]]}
  """

// This has help and unaided postmarks, but no best deliveries. Parcel 1 has the short delivery, and
// parcel 2 was delivered and then started over.
pub const save_from_before_put_back = """
  \{"current":1,"entries":[[1,\{"mark":"delivered","unaided":"delivered",
  "trails":[[2,2,3,3,3,3],[0,1,1,0,1,1,2,3],[2,2]],"is_helped":false}],
  [2,\{"mark":"delivered","unaided":"delivered","trails":[],"is_helped":false}]]}
  """
