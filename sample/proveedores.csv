clave;rfc;nombre
001;CSO010203AB1;Constructora El Sol
002;PEÑ980714K22;Papelería Peña
003;TRN150609Q83;Transportes del Norte
004;MGO071120HH4;Medicinas del Golfo
005;LSU190301ZX5;Limpieza del Sur
