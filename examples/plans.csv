plan,station,rule
Today,Norte,timetable
Today,Parque,timetable
Mixed,Norte,headway
Mixed,Centro,midway
