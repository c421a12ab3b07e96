assembly,part,quantity,waste_percent,setup_loss,alternatives,description
,STM32G030F6P6,1,0.5,,,microcontroller
,AMS1117-3.3,1,1,,LM1117-3.3,regulator
,RC0402-10K,6,2,50,0402WGF1002,pull-up resistors
,CL05B104,4,2,50,,100 nF capacitors
,probe,2,1,,,temperature and humidity probe
probe,SHT40-AD1B,1,0.5,,,sensor
probe,CL05B104,1,2,50,,100 nF capacitor
probe,JST-SH4,1,1,5,,connector
