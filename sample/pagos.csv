folio,num_contrato,cve_prov,monto,mes
P-1,LA-24-01,1,1500000.00,2
P-2,LA-24-01,1,820000.50,2
P-3,AD-24-03,2,12400.00,3
P-4,AD-24-05,4,310000.00,3
P-5,AD-24-06,,990000.00,3
