tier,litres,evaporation_percent,max_transfer,vintages
2nd criadera,9000,4,4500,2026
1st criadera,9000,3.5,,2023:60 2024:40
Solera,9000,3,,2015:25 2018:75
