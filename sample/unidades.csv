unidad,nombre
OBR,Obras
ADM,Administración
SAL,Salud
JUR,Jurídico
SEG,Seguridad
SAL,Servicios de Salud
