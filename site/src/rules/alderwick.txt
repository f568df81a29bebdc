title: Alderwick

reservoir: Highmoor Reservoir, at 110 110
tank: Beacon Tank, at 1090 110
neighborhood: Northgate, 2100 people, at 590 110
neighborhood: Orchard End, 640 people, at 110 320
neighborhood: Millbrook, 1750 people, at 310 320
neighborhood: College Hill, 2900 people, at 1090 320
neighborhood: Old Town, 3200 people, at 590 430
neighborhood: St Anne's, 1300 people, at 870 500
neighborhood: Westfield, 980 people, at 110 540
neighborhood: The Heights, 410 people, at 1090 540
neighborhood: Weavers Row, 560 people, at 440 590
neighborhood: Tanners Green, 870 people, at 760 590
neighborhood: Riverside, 1450 people, at 310 740
neighborhood: Southbank, 2300 people, at 600 740
neighborhood: The Docks, 720 people, at 1090 740
valve: V1, at 230 110
valve: V2, at 390 110
valve: V3, at 790 110
valve: V4, at 970 110
valve: V5, at 310 200
valve: V6, at 590 220
valve: V7, at 870 200
valve: V8, at 215 320
valve: V9, at 445 320
valve: V10, at 790 320
valve: V11, at 940 320
valve: V12, at 110 430
valve: V13, at 310 460
valve: V14, at 870 390
valve: V15, at 1090 430
valve: V16, at 590 530
valve: V17, at 235 540
valve: V18, at 660 590
valve: V19, at 310 620
valve: V20, at 870 670
valve: V21, at 400 740
valve: V22, at 790 740
valve: V23, at 940 740
junction: J1, at 310 110
junction: J2, at 870 110
junction: J3, at 590 320
junction: J4, at 870 320
junction: J5, at 310 540
junction: J6, at 590 590
junction: J7, at 870 740

main: High Street, Millbrook, V9, J3, V10, J4
main: Reservoir Road, Highmoor Reservoir, V1, J1
main: North Road, J1, V2, Northgate, V3, J2
main: Beacon Lane, J2, V4, Beacon Tank
main: Mill Lane, J1, V5, Millbrook, V13, J5, V19, Riverside
main: Church Street, Northgate, V6, J3
main: Market Street, J3, Old Town, V16, J6
main: Fleece Lane, Weavers Row, J6, V18, Tanners Green
main: East Road, J2, V7, J4, V14, St Anne's, V20, J7
main: College Walk, J4, V11, College Hill, V15, The Heights
main: Orchard Way, Millbrook, V8, Orchard End, V12, Westfield, V17, J5
main: River Road, Riverside, V21, Southbank, V22, J7
main: Dock Road, J7, V23, The Docks
