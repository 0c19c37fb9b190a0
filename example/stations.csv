station,name,allowed_change_cm_per_day
41001,Kyaing Lap,120
51201,Luang Prabang,150
61301,Nong Khai,40
71401,Prek Kdam,60
81501,Tan Chau,30
