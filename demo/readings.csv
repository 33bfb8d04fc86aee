time,roof,mast,shed
06:00,10.0,50.9,2820
06:10,10.5,51.8,2825
06:20,,52.7,2830
06:30,-9999,0,2835
06:40,85.0,54.5,2840
06:50,NA,ERR,65535
07:00,,,
07:10,13.5,57.2,2855
07:20,14.0,58.1,
