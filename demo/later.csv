time,roof,mast,shed
07:30,14.5,59.0,2865
07:40,,59.9,2870
07:50,,,
08:00,16.0,61.7,2880
