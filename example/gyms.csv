gym,item,kind,weight,count
Garage,bar,,20,1
Garage,plate,,20,2
Garage,plate,,10,2
Garage,plate,,5,3
Garage,plate,,2.5,2
Club,bar,,20,4
Club,bar,,15,2
Club,bar,trap,25,1
Club,plate,,25,8
Club,plate,,20,4
Club,plate,,15,2
Club,plate,,10,4
Club,plate,,5,4
Club,plate,,2.5,4
Club,plate,,1.25,2
