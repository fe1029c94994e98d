hotel,arrival,nights,rooms,rate
Harbor,2027-06-01,1,32,159
Harbor,2027-06-01,2,9,155
Harbor,2027-06-01,7,2.7,135
Harbor,2027-06-02,1,29,159
Harbor,2027-06-02,2,5,149
Harbor,2027-06-02,7,1.7,135
Harbor,2027-06-03,1,19,149
Harbor,2027-06-03,2,6,159
Harbor,2027-06-03,7,1.6,135
Harbor,2027-06-04,1,12,189
Harbor,2027-06-04,2,22,195
Harbor,2027-06-04,7,2.3,135
Harbor,2027-06-05,1,9,219
Harbor,2027-06-05,2,7,169
Harbor,2027-06-05,7,2.1,135
Harbor,2027-06-06,1,10,119
Harbor,2027-06-06,2,5,129
Harbor,2027-06-06,7,6.6,135
Harbor,2027-06-07,1,24,149
Harbor,2027-06-07,2,10,145
Harbor,2027-06-07,7,8.0,135
Harbor,2027-06-08,1,32,159
Harbor,2027-06-08,2,9,155
Harbor,2027-06-08,7,8.7,135
Harbor,2027-06-09,1,30,159
Harbor,2027-06-09,2,8,149
Harbor,2027-06-09,7,7.6,135
Harbor,2027-06-10,1,17,149
Harbor,2027-06-10,2,5,159
Harbor,2027-06-10,7,7.5,135
Harbor,2027-06-11,1,8,189
Harbor,2027-06-11,2,22,195
Harbor,2027-06-11,7,6.0,135
Harbor,2027-06-12,1,13,219
Harbor,2027-06-12,2,7,169
Harbor,2027-06-12,7,8.7,135
Harbor,2027-06-13,1,9,119
Harbor,2027-06-13,2,6,129
Harbor,2027-06-13,7,2.8,135
Harbor,2027-06-14,1,24,149
Harbor,2027-06-14,2,11,145
Harbor,2027-06-14,7,2.9,135
Harbor,2027-06-15,1,31,159
Harbor,2027-06-15,2,11,155
Harbor,2027-06-15,7,2.3,135
Harbor,2027-06-16,1,28,159
Harbor,2027-06-16,2,5,149
Harbor,2027-06-16,7,2.9,135
Harbor,2027-06-17,1,18,149
Harbor,2027-06-17,2,7,159
Harbor,2027-06-17,7,2.5,135
Harbor,2027-06-18,1,9,189
Harbor,2027-06-18,2,20,195
Harbor,2027-06-18,7,2.8,135
Harbor,2027-06-19,1,12,219
Harbor,2027-06-19,2,7,169
Harbor,2027-06-19,7,2.0,135
Harbor,2027-06-20,1,11,119
Harbor,2027-06-20,2,5,129
Harbor,2027-06-20,7,3.5,135
Harbor,2027-06-21,1,23,149
Harbor,2027-06-21,2,10,145
Harbor,2027-06-21,7,1.8,135
Harbor,2027-06-22,1,31,159
Harbor,2027-06-22,2,11,155
Harbor,2027-06-22,7,3.3,135
Harbor,2027-06-23,1,29,159
Harbor,2027-06-23,2,5,149
Harbor,2027-06-23,7,2.5,135
Harbor,2027-06-24,1,18,149
Harbor,2027-06-24,2,7,159
Harbor,2027-06-24,7,1.5,135
Harbor,2027-06-25,1,10,189
Harbor,2027-06-25,2,8,195
Harbor,2027-06-25,7,2.4,135
Harbor,2027-06-26,1,11,219
Harbor,2027-06-26,2,5,169
Harbor,2027-06-26,7,2.5,135
Harbor,2027-06-27,1,10,119
Harbor,2027-06-27,2,4,129
Harbor,2027-06-27,7,3.5,135
Harbor,2027-06-28,1,26,149
Harbor,2027-06-28,2,8,145
Harbor,2027-06-28,7,2.4,135
Pinecrest,2027-06-04,2,11,165
Pinecrest,2027-06-06,7,8,110
Pinecrest,2027-06-07,3,6,105
Pinecrest,2027-06-11,2,14,165
Pinecrest,2027-06-13,7,7,110
Pinecrest,2027-06-14,3,7,105
Pinecrest,2027-06-18,2,8,165
Pinecrest,2027-06-20,7,6,110
Pinecrest,2027-06-21,3,8,105
Pinecrest,2027-06-25,2,13,165
Pinecrest,2027-06-27,7,12,110
Pinecrest,2027-06-28,3,7,105
