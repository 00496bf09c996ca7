"""Saves of the first parcel, for the scripts here to begin from."""

BASIL_CUT_OFF = '{"entries":[[1,{"trails":[[1,1,1,2,2,2],[],[]],"is_helped":false}]]}'

# Every snail is home, with 37 squares bare.
SHORT_DELIVERY = """{"entries":[[1,{"mark":"delivered","is_helped":false,
    "trails":[[2,2,3,3,3,3],[0,1,1,0,1,1,2,3],[2,2]]}]]}"""
