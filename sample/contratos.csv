contrato,rfc_proveedor,objeto
LA-24-01,CSO010203AB1,"Puente, primera etapa"
LA-24-02,CSO010203AB1,"Puente, segunda etapa"
AD-24-03,PEÑ980714K22,Papel
AD-24-04,TRN150609Q83,Fletes
AD-24-05,MGO071120HH4,Vacunas
AD-24-06,FAN230101AA9,Asesoría
AD-24-07,FAN230101AA9,Estudios
AD-24-08,,Reservado
