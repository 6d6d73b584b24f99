side,team,role,name,short_name
blue,서울 타이거즈,탑,Granite,
blue,서울 타이거즈,정글,바람의나그네,바람
blue,서울 타이거즈,미드,MidnightMarauder,Marauder
blue,서울 타이거즈,원딜,김하늘,하늘
blue,서울 타이거즈,서폿,Lumi,
red,Busan Waves,탑,철벽수문장박지훈,박지훈
red,Busan Waves,정글,Echo,
red,Busan Waves,미드,WanderingWombat,
red,Busan Waves,원딜,최서연,서연
red,Busan Waves,서폿,Pixel요정,Pixel
