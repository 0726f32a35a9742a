Item,Unit,Needed,Supplier,Case size,Case price,Code
"Copy paper, letter",reams,24,Alder Office,5,27.45,AO-4867
"Copy paper, letter",reams,24,Bulk Depot,10,46.90,BD5969
"Copy paper, letter",reams,24,Corner Stationers,1,6.80,CS/2690
"Ballpoint pens, blue",pens,50,Alder Office,12,4.29,AO-7489
"Ballpoint pens, blue",pens,50,Bulk Depot,60,17.50,BD8845
"Ballpoint pens, blue",pens,50,Corner Stationers,10,3.95,CS/3539
Highlighters,pens,10,Alder Office,6,4.85,AO-2476
Highlighters,pens,10,Bulk Depot,24,14.40,BD2089
Highlighters,pens,10,Corner Stationers,5,4.20,CS/1324
Whiteboard markers,markers,16,Alder Office,4,5.60,AO-7579
Whiteboard markers,markers,16,Bulk Depot,36,31.00,BD5741
Whiteboard markers,markers,16,Corner Stationers,8,9.90,CS/1964
Sticky notes,pads,30,Alder Office,12,8.90,AO-4636
Sticky notes,pads,30,Bulk Depot,36,22.75,BD9525
Sticky notes,pads,30,Corner Stationers,6,4.95,CS/9792
Legal pads,pads,18,Alder Office,6,8.40,AO-6902
Legal pads,pads,18,Bulk Depot,12,13.20,BD5533
Legal pads,pads,18,Corner Stationers,3,4.50,CS/3828
Spiral notebooks,books,8,Alder Office,4,9.60,AO-2739
Spiral notebooks,books,8,Corner Stationers,1,2.15,CS/5288
File folders,folders,150,Alder Office,50,7.25,AO-4512
File folders,folders,150,Bulk Depot,100,11.80,BD1420
File folders,folders,150,Corner Stationers,25,4.10,CS/5264
Ring binders,binders,10,Alder Office,4,11.20,AO-5452
Ring binders,binders,10,Bulk Depot,12,29.90,BD4169
Ring binders,binders,10,Corner Stationers,1,3.25,CS/3700
"Envelopes, no. 10",envelopes,400,Alder Office,100,5.75,AO-6076
"Envelopes, no. 10",envelopes,400,Bulk Depot,500,19.95,BD5745
"Envelopes, no. 10",envelopes,400,Corner Stationers,50,3.20,CS/7101
Address labels,sheets,50,Alder Office,25,9.80,AO-2420
Address labels,sheets,50,Bulk Depot,100,24.50,BD6528
Address labels,sheets,50,Corner Stationers,25,8.95,CS/7355
Staples,boxes,5,Alder Office,1,1.95,AO-9289
Staples,boxes,5,Bulk Depot,10,12.00,BD5077
Staples,boxes,5,Corner Stationers,1,1.70,CS/3912
Binder clips,clips,60,Alder Office,24,3.15,AO-5052
Binder clips,clips,60,Bulk Depot,144,11.50,BD8759
Binder clips,clips,60,Corner Stationers,12,1.60,CS/5587
Clear tape,rolls,10,Alder Office,6,8.70,AO-2463
Clear tape,rolls,10,Bulk Depot,12,15.60,BD9972
Clear tape,rolls,10,Corner Stationers,1,1.85,CS/5919
Packing tape,rolls,6,Alder Office,6,14.90,AO-1118
Packing tape,rolls,6,Bulk Depot,6,12.75,BD5783
Black toner,cartridges,2,Alder Office,1,52.50,AO-6107
Black toner,cartridges,2,Bulk Depot,2,118.00,BD9329
AA batteries,batteries,30,Alder Office,16,12.40,AO-4196
AA batteries,batteries,30,Bulk Depot,48,23.90,BD7782
AA batteries,batteries,30,Dune Pantry,10,8.50,DP-7942
Name badges,badges,40,Alder Office,50,16.50,AO-5721
Name badges,badges,40,Corner Stationers,20,7.40,CS/8062
"Coffee beans, 2 lb",bags,4,Bulk Depot,6,89.40,BD8395
"Coffee beans, 2 lb",bags,4,Dune Pantry,1,17.25,DP-3643
Black tea,tea bags,200,Alder Office,100,7.90,AO-4821
Black tea,tea bags,200,Dune Pantry,100,6.40,DP-5998
Oat milk,cartons,10,Dune Pantry,6,16.20,DP-5254
Sugar sticks,sticks,300,Bulk Depot,1000,13.90,BD1708
Sugar sticks,sticks,300,Dune Pantry,150,4.60,DP-2328
Paper cups,cups,250,Alder Office,50,4.95,AO-1758
Paper cups,cups,250,Bulk Depot,500,26.50,BD8580
Paper cups,cups,250,Dune Pantry,100,7.60,DP-5594
Paper towels,rolls,20,Alder Office,6,10.90,AO-9501
Paper towels,rolls,20,Bulk Depot,24,28.80,BD9759
Paper towels,rolls,20,Dune Pantry,12,15.90,DP-8720
Facial tissues,boxes,12,Alder Office,6,10.50,AO-6617
Facial tissues,boxes,12,Bulk Depot,36,41.00,BD3376
Facial tissues,boxes,12,Dune Pantry,4,6.60,DP-4204
Hand soap,bottles,6,Alder Office,1,3.45,AO-2088
Hand soap,bottles,6,Bulk Depot,12,27.00,BD7763
Hand soap,bottles,6,Dune Pantry,3,8.85,DP-4320
Dish soap,bottles,2,Alder Office,1,3.90,AO-8227
Dish soap,bottles,2,Dune Pantry,1,3.35,DP-5526
Trash bags,bags,100,Alder Office,40,9.75,AO-4009
Trash bags,bags,100,Bulk Depot,200,22.40,BD6829
Trash bags,bags,100,Dune Pantry,50,11.90,DP-8142
Disinfecting wipes,tubs,6,Alder Office,3,13.50,AO-6253
Disinfecting wipes,tubs,6,Bulk Depot,6,23.70,BD4255
Disinfecting wipes,tubs,6,Dune Pantry,2,8.40,DP-6300
Postage meter ink,cartridges,1,,,,
