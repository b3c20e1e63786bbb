contrato,rfc_proveedor,objeto,unidad
LA-24-01,CSO010203AB1,"Puente, primera etapa",OBR
LA-24-02,CSO010203AB1,"Puente, segunda etapa",OBR
AD-24-03,PEÑ980714K22,Papel,ADM
AD-24-04,TRN150609Q83,Fletes,ADM
AD-24-05,MGO071120HH4,Vacunas,SAL
AD-24-06,FAN230101AA9,Asesoría,JUR
AD-24-07,FAN230101AA9,Estudios,JUR
AD-24-08,,Reservado,SEG
