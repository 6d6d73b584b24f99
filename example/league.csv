team,role,name,short_name
서울 타이거즈,탑,Granite,
서울 타이거즈,정글,바람의나그네,바람
서울 타이거즈,미드,MidnightMarauder,Marauder
서울 타이거즈,원딜,김하늘,하늘
서울 타이거즈,서폿,Lumi,
서울 타이거즈,탑,Moss,
Busan Waves,탑,철벽수문장박지훈,박지훈
Busan Waves,정글,Echo,
Busan Waves,미드,Fern,
Busan Waves,원딜,최서연,서연
Busan Waves,서폿,Pixel요정,Pixel
Busan Waves,미드,WanderingWombat,
Gwangju Thunderhawks,탑,Birch,
Gwangju Thunderhawks,정글,이도윤,도윤
Gwangju Thunderhawks,미드,Nightingale,Night
Gwangju Thunderhawks,원딜,Comet,
Gwangju Thunderhawks,서폿,정수아,수아
Incheon Midnight Wolves,탑,Willow,
Incheon Midnight Wolves,정글,Quartz,
Incheon Midnight Wolves,미드,한지우,지우
Incheon Midnight Wolves,원딜,Ember,
Incheon Midnight Wolves,서폿,달빛,
