hotel,rooms,room_cost
Harbor,120,32
Pinecrest,45,24
