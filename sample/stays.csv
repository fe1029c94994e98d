hotel,arrival,nights,rooms
Harbor,2027-06-01,3,11
Harbor,2027-06-02,3,13
Harbor,2027-06-03,3,14
Harbor,2027-06-04,3,15
Harbor,2027-06-05,3,11
Harbor,2027-06-06,3,10
Harbor,2027-06-07,3,11
Harbor,2027-06-08,3,15
Harbor,2027-06-09,3,14
Harbor,2027-06-10,3,15
Harbor,2027-06-11,3,16
Harbor,2027-06-12,3,12
Harbor,2027-06-13,3,14
Harbor,2027-06-14,3,14
Harbor,2027-06-15,3,11
Harbor,2027-06-16,3,10
Harbor,2027-06-17,3,19
Harbor,2027-06-18,3,15
Harbor,2027-06-19,3,11
Harbor,2027-06-20,3,12
Harbor,2027-06-21,3,14
Harbor,2027-06-22,3,10
Harbor,2027-06-23,3,14
Harbor,2027-06-24,3,15
Harbor,2027-06-25,3,14
Harbor,2027-06-26,3,15
Harbor,2027-06-27,3,12
Harbor,2027-06-28,3,13
Pinecrest,2027-06-04,2,12
Pinecrest,2027-06-06,7,6
Pinecrest,2027-06-11,2,10
Pinecrest,2027-06-13,7,7
Pinecrest,2027-06-18,2,12
Pinecrest,2027-06-20,7,5
Pinecrest,2027-06-25,2,9
Pinecrest,2027-06-27,7,9
