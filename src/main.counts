@
=equal#8224ec02 d84f7ce0 32768 10dd8010dd80000080000001000001
=equal#a54cf66f 486e8f6b 32768 10dd8010dd803e808010dd8010dd80000080000001000001000001000001000001
=routine_is_boundary_of_row#d3adf804 5eeb9c6b 65536 174f80b5b67afcdf80
@./src/batches
=Batch_add#fb4c4f88 7418f958 4194304 3e808000017d00017f10dd801b747d00017d8ea3690001693d360110dd7d67d501e2f1010001011b7401888e01000101ea74017d970100010100020126e20100010192077d4cc0611b7461d1a201f080014e140178a561e2f1610001011b7401888e01000101ea74617d976100010100026126e261000161db137d4cc06b1b746dd1a26bf0806b4e146b78a56be2f10100016b1b746d888e6b00016bea746b7d976b00010100026b26e26b00016bdb137d4cc07d1b7480d1a27ff0807d4e147f78a57de2f10100017d1b7480888e7f00017dea747d7d977c00017a00027d26e27900017d4cc0761b747ad1a279f080764e147978a576e2f1010001761b747a888e79000176ea74767d977600010100027626e27600017600017d00017d00017d00007d9e207f1b748138d781bb347fbb517f7d977e00017a00027fa61d7dcb107c00017c00017c00027d46a37d00017c00007f
=Batch_bytes#ea8d171c 045f3de2 2048 0001801b7488fd0a88cb1080b78280000001
=Batch_size#dab18833 f8e875a0 2048 0001801b7488b85e88000080
=Queue_bytes#470d7aac 2d49ca06 131072 10da80
=Queue_size#36910872 bba099ab 262144 01a180
@./src/bookmarks
=Bookmarks_each_value#68184e32 a7543fcb 64 0001801b748743af861b748e53348e37768b00018e2b0b861b749a31b49aabc386000186000001000080
=Bookmarks_each_value#87504114 a7543fcb 128 0001801b748943af891b748e53348d37768a00018d2b0b891b748c31b48babc389000189000001000080
=Bookmarks_field_at#7cefc8d3 3bc758a5 8192 0001801b74878ea28637768500018670f680b78280000001
=Bookmarks_new#50281249 41fe3727 16 f080801b748a00018a1b7491cb109171aa91000001bb348a000080
=Bookmarks_span#1ab14d4a 550f3ce1 8192 53db80
@./src/buckets
=grow#3e408ae2 f322d964 512 d8e780725d80cb1080cb1080cb1080baff801b7401a0d001dbd3010001801b748f3ae38f1b7496345095bb34957f649500018f1b74960001951b749b1fa59bd0e396e0409b0b2f95a3b896e5ad96e2f17d0001961b7499888e97000196cd0196000175ec0d9646ba89000101000189b847961b7499bc2899000196440c960001901b74960001951b749bccdb9bd0e396e0409b0b2f95a3b89624f996e2f1960001011b7401888e01000101cd0196000171ec0d9646ba8800016f000188b847961b7498bc2896000196440c9600018f1b74950001951b749bcb109bd0e396e0409b0b2f95a3b896ab2c96000176742b9646ba8a00010100018ab847961b7498bc2896000196440c9600018f0001801b7480cd0178000101742b7946ba77000101000177b847781b747bbc2879000178bb3478000080
@./src/cells
=Scanner_last_row_end#eb8b0ca5 cf51e28d 64 0001801b7490cb10900001900001730001901b749c74ac9c38b991e0409c0001901b749c10dd9c38b994e0409c779b901b749c10dd9c38b993e0409ce71790f5be8c00018f1b7495d82694289e8f63c28fa3b890cf7d8e54c890bb3490857501000080
=Scanner_new#c47a2a34 00000000 524288 000080
=cell_ends#6a326b04 8569dfad 512 585b801b7491cb109100019100017b0001911b749d74ac9d38b991e0409d0001911b749d10dd9d38b993e0409d779b911b749d10dd9d38b993e0409de71791f5be8e0001931b7498d82698289e9363c28f000191a3b895af789454c891bb3490857592000080
=first_cell_size#257512d7 2cc44439 524288 585b801b7480cb10800001800001690001801b748b74ac8b38b980e0408b0001801b748b10dd8b38b983e0408b779b801b748c10dd8c38b980e0408ce71780f5be7e00017e1b7484d82683289e7e63c27ea3b880eb988054c86abb3469857501000077
=unquote#bdeb0d4d 8f943328 2097152 f36880abc383bb348300015d10dd83abc383000080a3b882abc3010000012f4f0100018200005d
@./src/chunks
=Chunk_into_buffer#e5af6fc2 00000000 2048 000080
=Chunk_of#7d4bd680 243b67b4 2048 345080725d01cdbc801b7498cb109800019800017a0001981b74a374aca338b998e040a30001981b74a210dda238b99ce040a2779b971b74a310dda338b998e040a3e71798f5be970001941b749ad8269a289e9463c294dbd398a3b899b30c9770f696cdcb9600000100ba97624498bb34988575010002801b747ac78a68244968000001000280000080
@./src/columns
=Column_add_long#ff0bcf1f 7ce777c5 131072 10dd800001010001800001801b748dcb108d000189bece8ca3b88c2e168c00018900028c19e78c1b748ecaff8ebb348c035a8c560b8bcb108b7d978b00000100017a9e208b1b748d38d78dbb348bbb518b7d978a00018500028ba61d8acb108a00018a00018a00028a46a38a00018800018b00018a00028dbb348bbb348d000080
=Column_add_numerals#60ebf249 c448edab 262144 40e0800001010001800001801b748d3e808d00018c00018710dd8dbece8c0001868ea38c0001843d368b10dd8c10dd8b00010178a58be2f18b0001011b7401888e01000101ea748b7d978b00018400028b26e28b00018b00018700018700028dbb3489bb348d000080
=Column_add_text#41de9566 bc7ad757 131072 40e0800001010001800001801b748d3e808d00018c00018910dd8db69e8ca3b88c2e168c00017e00028c00018c1b7496cb109638b98be04096388b8c0001881b748c00018b8ea3860001863d360110dd8c000101db138c4cc0791b7479d1a201f080014e140178a579e2f1790001011b7401888e01000101ea74797d977800017500027926e276000179db138c4cc08a1b748cd1a28af0808a4e148a78a58ae2f10100018a1b748c888e8a00018aea748a7d978a00018300028a26e28a00018adb13894cc0891b748cd1a28bf080894e148b78a589e2f1010001891b748c888e8b000189ea74897d978900010100028926e2890001894cc07b1b747fd1a27ff0807b4e147f78a57be2f10100017b1b747f888e7f00017bea747b7d977b00010100027b26e27b00017b00018900018c00018c00017e00018900028dbb348bbb348d000080
=next_cells#3f6e905f 502e4a96 524288 0001801b748e7dca8e3ae58e8e047e163d7ebb3401507f7e260d8e000080
@./src/data_files
=DataFile_each_cell_at#2b390c72 c1d36268 2048 abc3800001801b7484000183981d859d4d8310dd83000183000101ea7383253e830002837da66b253e6b00026bf080013e806b00016b00016b000101000183abc383000183585b01825183cc9583000183abc3011b74011b74011b740154c8011b7401000101585b0100010110dd8310dd8300018334500110dd0193a201cdcb01000101000201bb34010001010001831b7485988c831b74851b7483585b835c2501000283585b83bb3483bb348310dd8300018300010110dd8300018300018300010110dd8300018300010110dd8300018300010110dd83000283bb348304ab0104ab01000001243f83abc3833e8083c6dc8304ab0104ab0104ab012a3280000001
=DataFile_each_cell_at#fec263cd de3091b0 512 abc3800001801b7493000193981d939d4d8a10dd93000193000101ea7393253e930002937da68d253e8d00028df080013e808d00018d00018d000101000193abc393000192585b91825193cc9593000193abc3011b74011b74011b740154c8011b7401000101585b0100010110dd9310dd9300019334500110dd0193a201cdcb01000101000201bb34010001019f8c93f21993abc301000101000201000101000101585b0100019343af0110dd9300019300010110dd9300019300019300010110dd9300019300010110dd9300019300010110dd93000293bb349304ab0104ab01000001243f8aabc38a3e808ac6dc8a04ab0104ab0104ab012a3280000001
=DataFile_inspect#baa655d6 b0257d2a 64 82518010dd8010dd80abc380abc380c4958030fd01cb10800001800002800001753e808000018000010181eb8010dd821b7480abc38000018004ab012a328004ab010000012a320130fd01000001
=DataFile_read_chunk#8d4b49e4 698cd84a 2048 abc3805a7f80725d75abc380000180abc301abc301253e01a3b880abc3803e8080a801802a3280abc30130fd0104ab0104ab0104ab0104ab0130fd01000001
=DataFile_read_header#9a302985 0a2325d3 64 001180abc3800001801b748a00028a00018a000101bb348a3e808010dd0181eb80000080fd09012a3201000001000001
=DataFile_read_rows#504eea71 642ed51e 64 abc380585b80b29d80783c8000017300018010dd8010dd800ad880000180585b0100018000020110dd013e8001abc30130fd0104ab013ab701000101abc3803e80802a328004ab0104ab0104ab0181eb0104ab01000001
=last_nearby#19f28df3 0eeec963 16384 988c801b7489a1fe89a1fe89bb3489000080
=read_bytes#6a870a2f d413f2b2 16384 abc38010dd8000008030fd01000001
=read_sample#d5939716 38ad1bcc 64 000180c495800001801b749d10dd9dbb3490bb349d0001801b749d10dd9dbb348ebb349d6f4e80cb1080000080c6dc79000001
@./src/field_masks
=Pool_lengthen#163cbf1f 8c54ae73 262144 345080d46d77db1380756980725d80000080000001
=Pool_rows_left#2ec82d43 05e73ae0 1048576 871c80
=Pool_settle#0dc772b0 f0a5b2ff 65536 0001801b748f56cf8fcb108f9c2785d3d38f000080
=Pool_widen#5d57b5f0 9429a4ac 1048576 93a280cdcb80a3b883bf3682cdcb82000001099180000001
@./src/layouts
=Row_fits#88aae738 2d495103 4096 477f80
=field_names#59e29b0f 46aafaf1 64 585b801b748ac6418a0001801b748a10dd8a9c2701abc38a10dd8a00018a9c2778bb348a000080
=first_row#37e9d087 d04e71f8 64 585b801b749510dd949e6594253e940001944e6194253e940002947da68e253e8e00028ef080013e808e00018e00018e0001010001940002941b749010dd9400018e10dd94abc38a00018a00010100018a0001940001940002946d9794bb3494bb349400010100018010dd801b7480000180000101000080000001
=first_rows#700dcc2f fc61272e 256 585b801b749410dd949e6594253e930001944e6194253e920002947da689253e89000289f080013e80890001890001890001770001940002941b7491abc393bb3492000293bb34900001930001940002946d9794bb3492bb349400017700018010dd80000180000177cb1080000180585b73000080
=guess#f382cb32 2f7b1998 64 0001801b7485abc385000180bb348510dd800001010001801b748000027610dd760001017d977610dd76000176000201cdcb017d9701000101000276000201000176bb347600018010dd8000018000010110dd80000080000001
=try_separator#1cb4a48d a3c966be 256 585b801b748bbb348b0001801b748b1b748b000187bb348b10dd8000017f00017d1b748810dd87bb3487bb348700017d1b74870001871b749210dd92bb3492bb3492000287000287cdcb017d9787000287000287bb348700017d10dd8000017d1b74883e8088bb3487bb348800017d1b747e3e807ebb017d00017a00027e00017dbb347a00010110dd7d1b747dd7107a00007a00007b00000100007f
@./src/links
=Link_found#5f492e41 4f99c18e 2048 2a3280
=Link_may_be_chance#6373d70d 75e0d4e8 512 b21d80253e7c8068803e808000027c00017c000180000080
=is_serial#a46a116e 90fe1323 1024 28da80fb1d7d00007f
=links_to#e5da406d 35d7fab2 2048 0001801b749510dd9510dd95691c8f00017a00018fbb3495000080
=propose#8b555db4 200e51e6 4 0001801b749310dd93585b92bb3493000080
=spoiled_targets#893993e8 1a5e78c7 4 0001801b7493f5789328da90585b8f1b748fee1201000101bb340100018f00028f00010100018fbb3493000080
@./src/long_values
=Store_add#334a6fd7 fbb334ae 524288 dcfc80
=Store_is_nearly_full#a5baa8e0 afdcce09 16384 b78280
=could_stand_for#9b15720b 2d543f04 524288 1b74809e20801b748238d782bb3480ea6880000001
@./src/mismatches
=Mismatches_consider_block#d972cb93 71416867 2048 0001801b7488988c881b74890001851b748b53348a37768500018acb10851b748510dd850001851b748c34418b0001850001010001851b748c00018ba3b88b504a85bb348bbb3485bb3488000080
=Mismatches_examples#8b236d13 48c56362 256 988c801b748010dd80000180bb347300010110dd80000080000001
=Mismatches_join#790aca11 358fdbe1 16 0001801b74910001911b749200018d1b7491015f90bb348dbb3491000080
=Mismatches_new#dde1c064 bea85497 8 585b801b748d90418d000080
=keep_if_early#960b5e28 81dff6a0 32768 0001801b7483732c8237768100018210dd8000007fcb107c00017b585b7a00007c
@./src/overlaps
=Overlaps_count_block#b5747fc7 5846215c 2048 0001801b748b00018b1b7491b79d913f7e8b28da802a32721030801b749010dd9000017dbb349000017f0001801b748b988c8b1b7491b79d9193a28bcb108b00018a1b7490000190a3b89890689793a2979a5697000001440c97bb349000018a9e658b1b7482725d8200018200018b1b7497988c971b749db79d9c93a2973d0c97000001bb348b000001000080
=Overlaps_count_by_rows#8f205a97 aa7ac927 16 0f35801b74910001911b7497000197a3b899f8cd97bb3497bb34910001801b748e00018e1b74973f5e9786b99793a2979a56970000010001971b74a204cca21b7401725d01000101702fa23d0ca2000001bb3497000001bb348e000080
=Overlaps_count_cells#dce787b4 f6501527 2048 3f5e80b78280000001
=Overlaps_in_both#3571c881 ecb24456 524288 04cc80000077457b80
=Overlaps_join#19f68816 15d4afb6 32 0001801b74923f5e923562923562928d5e920000010000010000010001801b74929e659200019000018f1b749d3f5e9d3d0c9d00000100018fbb3492000080
@./src/passes
=Pace_flush#0f337e90 17f2fdd0 1024 fe21806ffc808e3f802a3280000071000001000001
=Part_schedule#cadd6dc1 5d73a214 16 0001801b748add798a585b8a5c257a00028a00018a000101bb348a2a3280
=wait_for_turn#d5c3af90 fe3ece95 2048 000180933689000080585b89000074000001
=work#bb240d5d b4585951 64 dc1280abc38be01b8b82518b00018b663f01585b0193a28b66778b7ee08900018900027a00017a0001012a327a00018b000001000001abc301585b0100018b0002012a3201000001abc3800000800002010001010001012a3201
=worker#683794d0 df4bd03f 512 be99808676800001010002800e2c80cb1080cb108054c880cb108070f6801b74809c27800000802a32012a3201000001
@./src/piles
=Pile_add#eb854905 3775c471 64 0001801b74883e8088000101bb34880001800002800000010001801b748acdd28a000080
=Pile_gather#306f8bc7 b982cd0b 4 0001801b7484abc38410dd8400018400010110dd8410dd84abc37d00017d1b748810dd883e80880001881b7488cb108877b488000101000288000188bb3401000101000288abc388585b88000001585b01000188bb348800017d000001abc383585b83bb3484000001000001000080
=Pile_size#565d10ce 7d80f005 64 0001801b748aeddc8acb1080b78280000001
@./src/readers
=Reader_add_cell#e7ce662d ba4264eb 4194304 082580253e800002807da67d253e7d00027df080013e807d00017d00017d00010100017fabc38000017f585b7d825180cc9580000180abc3741b74741b74741b747454c8611b7461000101585b7400017410dd8010dd8000018034500110dd0193a201cdcb01000101000201bb340100010110dd80560b80cb10807d9780000001000101585b80000180000180000280000080000001000001
=Reader_read#3a98a5ee 64d316f5 2048 d39180cdcb8010dd8800018010308810dd880001881b7496a3b896abc30100010100000113929610dd88bb34881b74903c3b8f1b748fcdcb8f00010100028f12168e585b8c00018eaf4a8f1b748e585b89cb108e585b8c1b748e2e208b1b748e1b74892e20891b748ecb10892e208600018e00018c72738fa95d8f1b7496abc396e126963d0c9600000100010100018f00000100018610dd8fbb348f000001000188000080000001
=RowCounts_add#fda711d8 7ed88a2d 1024 93a28035628086b98010dd01000101103001000080000001000001
=Tally_add#b0485176 0773a6c5 64 0001801b74913f5e913d0c910000010001801b748a10df8a000080
@./src/regions
=Region_add_long#5fa0e34f 964687b2 16384 ed81801b748a34498a0001801b748f93a28f1b748f6c7e8fb42f8f1b7496646b95d0e38ce04095a3b88f25688c9d928c00000100018e1b7495a3b894d0e392e040946dbf8e00018882638ed0788e34507c725d7c00017c93a28ecdcb8e000001a33080bbe5801aff011aff80bb348e00028fbcc388bb348f1b748946ba8900016b0001891b748f646b8fd0e383e0408fa3b8892568839d92830000010001881b748fa3b88ed0e38de0408e6dbf88000186826387d07887345070725d7000017093a287cdcb87000001a33074bbe5741aff011aff74bb3487000289f4698600018993a280356280cdcb801b748ccab18c87c588cdcb8800000185b38c10dd8c000101988c8c1b7492646b92d0e38ce0409200018ca3b88cbaf58c0dfc89bbe5891aff011aff8904728b68308bb60288cdcb8800000100018910dd8b0001880dfc89be05890001832c00890274891aff8466a48bcb1d780001841b748aa3b88ad0e38ae0408a66aa840dfc78bbe5781aff01fd6878356278cdcb78bb348c000001000001bb34847e34801f7180000180585b0170f680000180585b01000080000001000001000001
=Region_add_short#02191255 d91a1276 8192 b0ff801b74894c2a890001801b749093a2901b749057c090fccf901b7497646b96d0e390e040960001901b74920001901b749710dd96d0e390e04096e41090a3b890e2069074418fcdcb8f00000100018c10dd9000018f0dfc8cbe058c0001872c008b0274891aff89779b9000018c1b7492a3b892d0e38fe040926cb28c0001871b748e3f7e8d553d8bbbe58b1aff01e0408b000290bcc387bb34901b748946ba8900016e0001891b748f646b8fd0e383e0408f0001891b748b0001891b748f10dd8fd0e383e0408fe41089a3b889e20683744180cdcb8000000100018210dd830001800dfc82be058200017c2c00820274811aff7f779b830001881b748fa3b88ed0e38ee0408e6cb2880001871b74893f7e88553d86bbe5861aff01e04086000289f469870001897e3480dafb80000180585b0193a280213580b78280000001000001000001
=Region_add_short#456c843a d91a1276 4096 b0ff801b74884c2a880001801b748b93a28b1b748b57c089fccf8b1b7491646b91d0e38ae0409100018b1b748f00018e1b749410dd94d0e38de04094e4108ea3b88be2068a744185cdcb8500000100018a10dd8a0001850dfc8abe058a00018a2c00820274811aff7f779b8a0001851b748ba3b88bd0e389e0408b6cb2850001821b74883f7e88553d84bbe5841aff01e0408400028bbcc382bb348b1b748546ba840001010001841b748a646b8ad0e381e0408a0001841b74880001871b748d10dd8dd0e384e0408de41087a3b884e20681744178cdcb7800000100018110dd810001780dfc81be05810001802c007b02747b1aff77779b810001831b7489a3b889d0e387e040896cb2830001811b74843f7e84553d80bbe5801aff01e04080000284f469810001847e3480dafb80000180585b0193a280213580b78280000001000001000001
=Region_add_short#50c4c9eb d91a1276 16384 b0ff801b74894c2a890001801b748f93a28f1b748f57c08ffccf8f1b7495646b95d0e38fe0409500018f1b74920001911b749710dd97d0e390e04097e41091a3b88fe2068e74418acdcb8a00000100018d10dd8e00018a0dfc8dbe058d00018a2c008b02748a1aff88779b8e00018c1b7492a3b892d0e38fe040926cb28c0001881b748f3f7e8e553d8bbbe58b1aff01e0408b00028fbcc388bb348f1b748a46ba8a00016d00018a1b7490646b90d0e389e0409000018a1b748d00018c1b749210dd92d0e387e04092e4108ca3b88ae2068574417fcdcb7f00000100018510dd8500017f0dfc85be05850001812c00840274831aff7f779b850001891b748fa3b88fd0e38ee0408f6cb2890001871b748b3f7e8a553d87bbe5871aff01e0408700028af4698700018a7e3480dafb80000180585b0193a280213580b78280000001000001000001
=Region_add_short#ac4fcb87 d91a1276 16384 b0ff801b748a4c2a8a0001801b749293a2921b749357c092fccf931b7498646b98d0e391e040980001921b74920001011b740110dd01d0e301e04001e41001a3b892e20691744191cdcb9100000100018b10dd910001910dfc8bbe058b0001852c008b0274891aff89779b9100018f1b7495a3b895d0e393e040956cb28f0001891b74913f7e8f553d8fbbe58f1aff01e0408f000292bcc389bb34921b748a46ba8a00016b00018a1b7490646b90d0e386e0409000018a1b748a0001011b740110dd01d0e301e04001e41001a3b88ae20686744185cdcb8500000100018210dd860001850dfc82be05820001772c00820274811aff80779b860001891b7490a3b88fd0e38ee0408f6cb2890001871b748a3f7e88553d88bbe5881aff01e0408800028af4698700018a7e3480dafb80000180585b0193a280213580b78280000001000001000001
=Region_extra_bytes#5a86cc54 02237a97 131072 925d801b7485eddc859dac80b78280000001
=Region_fill#6b885158 9ffe0798 16384 f9f1801216853e80843e8084f02f8400007238cc841b74898dfe88e3c68410dd8310dd8210dd810001801b7486abde8637767b0001862cae80585b7c000181585b80000182585b7e000183585b80000184000080
=Region_is_crowded#37a8e0e0 738c4209 65536 136280
=Region_is_out_of_rows#a0eabba7 4f99c18e 65536 2a3280
=Region_read_value#dfb613a9 c3e0928e 32768 10dd802e937ab9b180000080
=max_load#fb44e634 49c24ec7 131072 714b80b78280000001
@./src/repeats
=CellSize_where#943d2428 ab021bcf 33554432 cb1080cdcb80000080
=Repeats_new#f69726b1 02195572 64 36d7801b749cbb349ca21980
=Repeats_record#94cf611b 4ffd6c50 524288 cb10801b74801b748093a27c00010100017c2d647f00016f00017f000080000001
=Repeats_remember#e478b3cc 0b7733c2 262144 0001801b748c3e808c00018b00018810dd8c58168b7d978b00017d00028bfc587f7d977d00017d00027fc6208b779b8600018b00018b00018bbb348c000080
=Repeats_sift#75352522 24910030 524288 0001801b748c3e808c00018c00018610dd8cca778c00018600028cbb348abb348c000080
@./src/reports
=link_text#007d0ae5 ac31c126 256 072c8000007d585b7f1b7483c641821b747f77b47fe2157f
=quoted#21c29531 16547e9f 512 70278000010100018017e780
=text#703787b3 419bd058 4 585b801b748dee128c00018cbb348c43af801b748cc6418c0001801b748d3e808c000188bb348c10dd80585b7b1b7488c64188e21580
@./src/schedules
=Schedule_finish#79126c38 a2624c9e 2048 308680b78280000001
=Schedule_new#3c20f6b0 8a919d40 16 585b801b748ac6418a0001801b748abb348a0001801b748a9fa18acb1080b78280000001
=Schedule_next#e9e096a9 820ce80f 65536 10dd80174f8082187b0000760001801b7482abc381d078813e8081bb34814bd27310dd8000006b000080
=SharedSchedule__SharedSchedule_finish#3f9ff16c 4f99c18e 2048 2a3280
=SharedSchedule__SharedSchedule_next#948a1da8 4f99c18e 65536 2a3280
=SharedSchedule__finish#acb26ab6 4f99c18e 2048 2a3280
=SharedSchedule__finish#eb60b45f 4f99c18e 2048 2a3280
=SharedSchedule__next#8348d14f 4f99c18e 65536 2a3280
=SharedSchedule__next#acb26ab6 4f99c18e 65536 2a3280
@./src/surveys
=Survey_of#7fbdde54 1eeb1626 4 9a28800001801b7493c64193585b801b748d12168c00018bbb348c8251802a3280000001000001
@./src/sweeps
=count_region#28957912 2ae656cc 128 0001801b74903f5e903d0c900000010001801b7485bb3485244e801b74961b749d36bf9c3703961b749d00019c1b74a22817a2d0e39de040a20b2f9ca3b89d40fe9c3ae39c3e799c0000010000010001961b749b00019b1b74a1795ea0d0e39be040a00b2f9ba3b89cbb1c9bc30801d3999be5e3970001901b749eeb449e1fcd9cbb349e000197ff839bcdcb9b00010100029b43af0100019b00019bcb109b74419acdcb9a00000100019a10dd9b10dd9a988c9700019a00019aa3b89cbf369acdcb9a00000100019a1b749c3f5e9a86b99a93a28e9a568e00000100019a1b749b04cc971b7487725d87000187702f973d0c97000001bb349a00000100019a440c9b54c896bb3496000180af20970f5497902a97d39901e5e3010001011b7401eb44011fcd01bb3401000101ff8301cdcb0100010100020143af01000101000101cb1097b60293cdcb9300000100019610dd9710dd93988c01000193000196a3b899bf3698cdcb980000010001961b74993f5e9886b99893a2019a56010000010001981b749904cc961b7484725d84000184702f963d0c96000001bb349800000100019638c2970001801b74850001851b74890001881b749757bf97a7b293000193bb3497fc0388bb3488bb3485000080
=search_region#038f0926 eeca7e47 128 0001801b7485bb3485244e801b74971b749d36bf9d3703971b749d00019d1b74a32817a2d0e39de040a30b2f9da3b89dc7819dcdcb9d1b749f988c9d1b749d1b7401585b015c250100020143af01bb3401bb349d440c9d0000010001971b749d00019d1b74a2795ea2d0e39ce040a20b2f9da3b89c76be9c74419acdcb9a00000100019a10dd9c988c9a00019aa3b89cbf369bcdcb9b00000100019a1b749c988c9b1b749b1b7490585b905c250100029043af90bb3490bb349b00019a440c9c54c897bb3497000180af209836a398b60293cdcb9300000100019710dd98988c93000197a3b89abf3699cdcb990000010001971b749a988c991b749a1b7497585b975c250100029743af83bb3497bb349900019773a3980001801b74850001851b74890001891b749757bf97a7b292000191bb3497f02f89bb3489bb3485000080
=source_bookmarks#8097dd5d 7d37c8a6 128 0001801b749110dd91d58189b5e489bb34911b748000007c00017f1b748f1b749536bf9510308f1b74950001951b749bcbbc9ad0e38be0409a0b2f94a3b8904ee18b00018b440c8b54c88fbb348f2a327f
@./src/value_keys
=InlineSize_where#614f5d48 ab021bcf 33554432 cb1080cdcb80000080
=unpack#422abbd2 ff622872 32768 7f0c801b747f31d07f000079ff617e199b80000180585b0138c8801b7482199b80000180585b01bb3480000080
@./src/value_table
=SharedTable__SharedTable_exchange#2ca12366 226fa55c 16384 abc380000080000069
=SharedTable__exchange#8ab2af5b 226fa55c 16384 abc380000080000069
=SharedTable__exchange#c0dca2f5 4f99c18e 16384 2a3280
=Table_bytes_left#a37ee889 2c1ff95e 32768 c1ab801b7488eddc88cc3880
=Table_exchange#8213fd43 585f0228 16384 10dd805fd4800001790002800000010002802a3269a3b880b5c180000080440c77000079
=Table_lend#87702419 bc9bcc46 16384 9e65801b748095b8751b74801b7475ed686f00000146ba80992f80000001000077
=Table_plan_growth#b8f31439 c2a57618 32 0001801b7488eddc882326806a9f80000180d15a0193a201cdcb01000001000101000101000080000001
=Table_room#4ed61bf2 8539ca27 8 0001801b7488bb348810dd80000101cb1080585b010001801b7488000288000101000288cdcb017d9788000288000181bb348800018010dd80000180640d80b78280000001
=Table_size#b04a8cda 7d80f005 32 0001801b7488eddc88cb1080b78280000001
=Table_take_back#60365471 8c297df1 16384 166b8000017f988c7d0338803e80801216660001663e80800001013e808010dd6e5f656ecacd80
=flush#5e4ec44a acf63b67 1024 585b80abc38810dd88447988585b7d825188302888000188abc381000080585b7f000188000071
=regions_with_over#910e6a6b e68e2ebc 4096 0001801b7488121688cdbd85bb3488000080
@./src/values
=decode_windows#18baaca8 80ad0f02 2097152 f4b380725d6700018093a283f368811b748bcb108b38b983e0408ba659810001801b7489d74d89000080
=value_of#b06616b7 0ebf836f 2048 abc380000180585b73825180cc9580000180abc3011b74011b74011b740154c8011b7401000101585b0100010110dd8010dd8000018034500110dd0193a201cdcb01000101000201bb3401000101585b80000080000001
@./src/waits
=Wait_pause#43b613e8 bd666340 65536 93a280756980585b7f585b7d000080000001
@printf/printf
=replace_control_chars#63d67a3d 081c5df3 1024 abc38000007e00017eabc387cb1087cb1087cb1087cb107c10dd8710dd8710dd87cb1087cb1001cb1087cb1001cb1087cdcb0100018700018700018700028700017b000187585b8700007e
@std/cores
=Deal_deal#34ee8689 3de78db5 256 abc38004ba0110dd80cb108000027e1b747c00007900007d74467e3a2f0100017e00027e61120100027e00027e10dd01000001caa97e
=Deal_next#2dd1d0a2 78c56990 256 95c680585b01e42501585b0100028013757e00028000027e00017a585b8000028010dd7e10dd7d585b7d10dd80000179000080000001
=map_share#891ef854 54917700 16 00018010dd82585b80000182000283585b0184d983585b7d585b7d10dd82cb10801b74807d97801b74859a2885a1fe85bb348400010100018010dd8000018057bf821b748077b40100018045b380585b01000180000080
=map_share#c2421909 f3b62d1a 64 00018010dd82585b80000182000283585b0184d983585b7c585b7d10dd82cb10801b7480abc380000180ba8a7a10dd8000018057bf821b748077b40100018045b380585b7a000180000080
=map_share#d609e99f 46b06eae 32 00018010dd83585b82000183000284585b0184d984585b7f585b7910dd83cb10821b7482585b821b749baf6e9babc3821b748288f201abc382000182000201000101000101585b0100020100010100020100010100010100010100010110dd8200018257bf831b748077b40100018045b382585b01000182000080
=merge#748c8ffe 46750301 16 8e04801b74821030801b748510dd84cb10840001841b7486af2084b17684bb3484dbd3841b7484227301000184bb34840001801b7485909d84af2084f0808400010110dd84c61984000101bb3484000101bb34802a3280
=merge#e623c781 f4e691c3 16 8e04801b74821030801b748410dd83cb10830001821b7486af2084b17684bb3484dbd3821b7484227381000182bb34830001801b7485909d84af2084f0808400010110dd84c61984bb3484bb34802a3280
@std/hint
=cold_path#9b73da66 00000000 4096 000080
=no_inline#bdc64ade 00000000 2048 000080
@std/io
=File_own_stat#32059e15 95d8559c 32768 3e808000018000010100038000008030fd01000001
=File_read_at#368c963d 85be25af 2048 abc38000008004ab01
=File_read_exact#46e8fb47 85be25af 16384 abc38000008004ab01
=File_stat#1d2c2f2c 226fa55c 32768 abc380000080000001
=open#9a02eef1 226fa55c 4096 abc380000080000001
=open_for_reading#400e7556 8627a744 4096 0003800001800001010001013e80800001800001010003802a328030fd01000001
@std/parallel
=find_cuts#60a7693e 58ab5e07 16 bb34801b748a6f6e8abb348900018694b08aa5348a000183bb348a000080
=merge_path_search#fc62477f d9052fa8 512 d7ce801b7487b29387bb3485000187000080
=merge_piece#ad3b4f67 34fe7cc7 512 0001801b74821be580bb347f00017ca09e80f0807a46ba80cb1080cb108070f68070f68070f68032c2801b748069f280bb3480000080
@std/prelude
=Bytes_find#318fd9d7 304e1fde 8388608 1b74801b747310dd5a000156ee00597fbb730001731b747c10dd7b38b973e0407bcad973000165a8bc7371fc73ae9273000173bb34801b748810dd8838b982e040885f7b80310580f5787a00016bbc7f7a70275e00010100015e000080
=Bytes_find_by_lanes#c5cb509b 203b18ad 8192 10dd80000001c78a8000000110dd80909d80abc37910dd76cb10011b740110dd013116016a690100010110dd016a6901000101000201000076000078bfb480bb3401cb1080585b01ef2a805da0801b748692fc8638b901e04086f080801b748692fc8638b97de0408662bd801b748692fc8638b972e04086f080801b748692fc8638b901e04086b71580cb10010001011b740192fc0138b901e04001f080011b740192fc0138b901e0400162bd01000101000180a83b80a3b880fa757d34507d10dd7d31167d6a697d00010110dd016a690100010100027dcb107dcb100100010100020110dd7d00017d9a620100017e10dd8000017d10dd7e00017eabc301000101000101000080
=Bytes_find_bytes#ffef8617 4f99c18e 8192 2a3280
=Bytes_find_in#3f42f744 dd8dc734 32 1b74801b748010dd7f000101ee007f7fbb7d0001801b7488b75d88000188000101cfde8838b901e04088cad980000180a8bc0171fc01ae9201000180bb34011b7401b75d01000101000101cfde0138b901e040015f7b01310501f57801000101bc7f01702701000101000101000080
=Bytes_int_by_words#b349f68d 1361bb06 131072 303e80cb108086c80100010161ab0110dd011b7401503f0100010161ab0110dd0100010100010110dd0181c201000101000101503f0100010161ab0110dd0100010100010110dd010b600100010100010110dd01000101000001cb1080cb1080000201e6810100010161ab0110dd01000101000001cb108033ef011b74011b740100010159400110dd01c93b01000101cb1001909d01c93b0100010110dd0100010100010110dd01e76b01000001000001000001000080
=Bytes_is_utf#36479d57 28170a05 4194304 abc38000007e2a327e
=Bytes_less_words#cc27db81 d96c8b81 65536 82188010dd01c7c60153d601f4618024d47f1b74807cd88024d47dbb347fc7c601
=Bytes_parse_any_digits#a853157b 0b24ce05 262144 10dd800000010001801b74847c1384c93b831b748427897f82188400018300018010dd841b7483bc938375a10100000132d801bb3483000080000001
=Bytes_parse_digits#83df6be4 a61ca838 262144 10dd8010dd801b7480000101abc38000015a00018010dd8000005a2a3280
=Bytes_quick_int#93b3fae6 a5684235 262144 10dd801b748000007fcb107d33ef5c1b745c1b745c00010159405c10dd5c3f525c2a327d
=Bytes_span#d5b3fbc9 3cd1e861 1024 1b74801b747c10dd01000101ee00017fbb7c00017c1b7485b75d8400018400017dcfde8438b97de04084cad97c00017aa8bc7b71fc01ae927b00017cbb34821b748ab75d8a00018a00017acfde8a38b97de0408a5f7b8231057cf5788200017ebc7f8170270100010100010110dd8000017e00017e10dd80662b800000802a3201
=Bytes_trim#62fb3c28 62aef67a 8388608 30fd80
=Bytes_trim_end_chars#5fadb8aa 59dc4429 8388608 0001801b748054c87f57ce7f00017100027ff08071000080
=Bytes_trim_start_chars#690d4b31 a8cbcff2 8388608 0001801b74801b747f57ce7f00017100027fbb3461000080
=Bytes_utf#caf78742 65965512 4194304 3e808000007f00007d
=Bytes_utf8_lossy#c892f722 eea4e932 4096 abc3800000800001011b7401cb1001cb1001cb100146ba0110dd0110dd0100010110dd0110dd01000101183701909d011b740100010146ba0193a201cb10011b740100010146ba0193a201cb100100010100010100010100010100010100010193a2010001011b740177a8018e52010001011b7401bb3401f08001000101abc30100010100010110dd01000101000101000001
=Char_is_space#fad1b8a0 157a1e6f 65536 1b7480cb106dcb106d253e6d00006d10dd8010dd8010dd6dcb106dcb100110dd6d10dd6d10dd6d10dd6d253e6d000080
=Deque_empty_slot#3b05dd9b be6f706e 65536 93a280f0807b00017f10dd80000001000080
=Deque_full_slot#22c68078 be6f706e 65536 93a280f0807b00018010dd80000001000080
=Deque_grow#81248af6 e46a2a91 64 8cdd801b7487bb348771fc801b74803f7e01000080
=Deque_pop_front#26389711 cf6cf3a7 65536 10dd800000012aa680
=Deque_push_back#4ab708c7 3afcee39 65536 10dd80585b6babc38000000187af80
=Int_with_commas#a9b94783 62aef67a 1024 30fd80
=List_filled#4cf3efd0 4f99c18e 16384 2a3280
=List_filled_with_copies#05312a0c 320fb825 16384 0001801b7487bb3486000080
=List_filled_with_copies#6f5633f7 320fb825 32 0001801b7488bb3488000080
=List_filled_with_copies#9511443c 320fb825 32 0001801b7490bb3490000080
=List_filled_with_copies#f47e636d 320fb825 8 0001801b7492bb3492000080
=List_grow_exact#3104de16 4f99c18e 16384 2a3280
=List_put_le#ddc501f7 3d5c67f1 2097152 b9ee80
=List_put_le#f232c5f2 44e0d143 1048576 769380
=LogLine_formed#bec5dee6 22255968 1 000180abc38b00028b10dd01422501cb108bcb10019e0e01cb108bcb108bcb108bcb100110dd8b10dd8b10dd8bcb108bcb1001cb108bcb1001cb108bcdcb0100018b00018b00018b00028ba3b801758801585b8b00018b00018b00018b000080
=Map_find#d7c2cc5b 8c3a0502 4096 1b748000017b1b747f00027f000179bb347e00017900007b78a57f10dd7f585b7f43af0100017fabc301585b0143af0178a501abc30100010100010100000124e77fd2607dc93b7d000101a3b87d00017000017d00047f00007d00007d82517000016c000170000070000001
=Map_increment#54e53580 012e393c 2048 abc3801b746c00010100016cdee26cbb346c00010110dd6c00016c00016c585b80000080
=Map_set#5006a091 ab9f33e2 2048 cb10802a32011b748000017b1b747f00027e000101bb347e00017b10dd7b0001011b747b00017b78a57f10dd7f585b7f43af0124e77fd26001c93b01000101a3b87f00017200017f10dd7f00010110dd7f1b747f000201c4537f64520100027f00017fa38f740001010001740005800001018cf57f00bd74000180000080000001000001
=Size_where#7fc29975 ab021bcf 16384 cb1080cdcb80000080
=Slice_all#176b0a30 38b55e9b 131072 0001801b748210dd82bb348000008000007a
=Slice_all#ce7b913b 6e84096d 1024 0001801b7486cb10867d9786000101000286bb3486000001000080
=Slice_any#06d8fe07 b7de37da 65536 0001801b7485abc385000001bb3485000080
=Slice_any#6592af49 bbc53896 512 0001801b748110dd81000080bb347d000001
=Slice_any#aeff4bed 14ea2b65 32 0001801b748b1b748b000001bb348b000080
=Slice_any#c5b7bc2f bbc53896 262144 0001801b748110dd81000080bb347f000079
=Slice_copy_each_from#08396ecf 47e387cb 16 585b801b748abb348a000080
=Slice_copy_each_from#8ef29e67 47e387cb 128 585b801b7486bb3485000080
=Slice_copy_each_from#94cbcd01 47e387cb 256 585b801b7483bb3482000080
=Slice_insertion_sort_by_shifts#6c347c4c ea7506b5 64 585b801b748354c882f080811b748454c884f08083000181bb3482000080
=Slice_join#2be6c29d aff00d68 256 0001801b7485cdd2840001801b74851b748410dd831b7401000101000183000183bb3484000080
=Slice_leading_run#195c07d4 073c7e96 64 1216800000010001801b748357d983000180bb34820001011b748000007f00017d1b747e57d97e00017dbb347b00010100007d
=Slice_leading_run#d4182791 64fd1246 64 1216800000010001801b7482116d82000180bb347f0001011b748000007e00017e1b747f116d7f00017ebb347d00010100007e
=Slice_merge#945e0fcf 46926d7d 512 585b80000283ecbf831c09821b7491b9339154c88254c88230fd01c5ef801b74820001801b7481c28e7f3f7e7d3f7e80171680585b7d000080
=Slice_merge#e1d440e9 8c6a5cc4 16 585b80000282ecbf811c097f1b748682dd860001857d978110dd86000181000285cdcb017d97850001856fa2860001847d978410dd86000184000284cdcb017d9784000184bc1c8654c87f54c87f30fd01c5ef801b74870001871b748810dd880001847d978810dd88000188000284cdcb017d97840001840002883f7e853f7e87171680585b7e000080
=Slice_merge#e2839511 3778cab7 256 585b80000282ecbf821c09801b74871fce8754c88054c88030fd01c5ef801b748100017f1b74821b74823f7e823f7e7f171680585b7d000080
=Slice_merge_pass#2b333937 d01e3630 256 585b801b7483821f82cb108286e27e0001820002821b7482585b7e000182000282d7108195b87f000282585b7dd71082585b8095b87f1b74845cc48446ba7f2a7e7f00010100027f00017f585b0100017f000182bb3482000080
=Slice_merge_pass#5dfe51ea f28704c7 16 585b801b7483821f82cb1082f5787f0001787d977e10dd7f00017e000278cdcb017d977800017874797f0001820002821b7482585b7e000182000282d7108195b880000282585b7bd71082585b8095b8801b74860b3a850001827d978410dd85000184000282cdcb017d97820001826fa2850001817d978510dd85000185000281cdcb017d97810001817448850001827d978410dd85000184000282cdcb017d97820001826fa2850001817d978410dd85000184000281cdcb017d978100018167a98546ba802a7e80000101000280000180585b01000180000182bb3482000080
=Slice_merge_sort#2c7d891e cd4924c4 64 585b801b74860a4086d710800001801b74874e6687184587585b7f0001870001801b74820001801b748274218054c8801716800001800001010002800001011b7483f0738200018000018095b880000080
=Slice_merge_sort#a9d30466 21db7318 2 585b801b7488aa46870001857d978610dd87000186000285cdcb017d9785000185c3c787d710800001801b748a4e668a10dd8a0001887d978810dd8a000188000288cdcb017d978800018882518a0001887d978810dd8a000188000288cdcb017d978800018882518a0001877d978810dd8a000188000287cdcb017d978700018782518a0001877d978810dd8a000188000287cdcb017d978700018782518a0001877d978810dd8a000188000287cdcb017d978700018782518a0001877d978810dd8a000188000287cdcb017d978700018743af8a585b8000018a0001801b74830001821b748574218354c88369d98300017d7d978310dd8300018300027dcdcb017d977d00017d0002830001830001010002830001011b7486f0738500018300018395b882000080
=Slice_permute_in_place#4e0baace 51bf0d26 2 0001801b748e27908e1b748ee7168e000080
=Slice_prefetch#13ad6529 00000000 33554432 000080
=Slice_prefetch#298c67a5 00000000 2097152 000080
=Slice_prefetch#930bac26 00000000 65536 000080
=Slice_radix_pass#aa27a9d8 58c42309 2048 c5ef801b74907e009010dd800000750b6f80d7107c99797c000079ae1380bb3480ebf480000001c06d801b7490a276900001801b749101ce910001801b748f13898f1b748f00018f83b88fcb1080cb10740000800001741b748a1b748a1b748a00000170f68acb108acb108a54c88a4cfb80bb348a000074
=Slice_radix_pass#b2ebd973 a5944176 16 c5ef801b748f9a548f10dd800000010b6f80d71001997901000001ae1380bb3480ebf480000001c06d801b748fc5498f0001801b749201ce920001801b748fb1038f1b748f00018f83b88fcb1080cb10010000800001011b74011b74011b740100000170f601cb1001cb100154c8014cfb01bb3401000001
=Slice_radix_sort#ccb98e69 30efa95f 64 000180cb108bcb108bcb108bba498baf4a8bf0808b00018010dd8b00018b1b74800000012a3280000001
=Slice_sort_by_saved_keys#4becf41a a5c742ae 4 cb108000017d1b74811b74837bc7820001807d978110dd82000181000280cdcb017d978000018000028210dd7f00017f7d970110dd7f00010100027fcdcb7f7d970100017f00027f00017f10dd810001817d970110dd81000101000281cdcb817d9701000181000181000282f08081bb348000007dabc37f00000100017f1b748c8fe58c585b7f1b748cbb348c30fd7f
=Slice_sort_values#f0c303e9 cb1b6c0b 64 cb1080585b78e5a6801b74801216800001011030801b748283b381585b7d10dd811b74806d17017d970147800193a2011b74011b740110dd0110dd01000201000101cb080154c80100010192a301674c010002010002010001010001011b740100010143af0100010100018010dd80585b800001011b7401345001ca7701af4a01000201585b01bb340100010100018046ba800001800001010001011b7401585b011b7401df920110dd01000101ba8a01bb3401000101000101000080
=Slice_try_insertion_sort#08b01871 6543d3aa 512 44e7801b749268309200018b1b74900b5a90f0808f54c88b00007ec5ef8bbb349200007e
=Slice_try_insertion_sort#5c19d767 b300ffff 16 44e7801b748fcb108f00018d1b749054c890f0808e54c88d000001c5ef8dbb348f000080
=Str_first_bytes#5598a98b 86bbde58 512 ca77801b74803e80801b7401cb10012e1601253e01000280f08001000080
=Str_longer_character#75ea3fe3 e852cc22 65536 cb10801b74801fbf80cb10011b740182da011b74013f5201000101cb1001ca5101000101000101af2001cb1001cb100100010100010110dd01000101000001
=Str_next_char#c6de41f8 e8b362df 65536 10dd800000711b74803f527a75c2801b7401cb10012e1601253e010002800000802a3201
=Str_repeat#9d9cb531 f618b3a3 256 cb108000007c10dd7f1b747f00007f9f7f0195b80100010110dd010001018611010001010001015716011b7401a0f401000101000101000001
=Str_replace#182016af a1954905 4096 10dd8010dd790001011b740110dd01000101000101bb3401abc30100010100010110dd010000010001011b7480abc3813e807f1b7401cb10012e1601253e0100027f2acb7f1b7401cb10012e1601253e0100017f00027fbb347f000080
=Str_slice#beb2a7ea f2b4592c 2048 cb1080cb1080cb10803e80801b7401cb10012e1601253e010002803e80801b7401cb10012e1601253e01000280000080000001
=Str_with_commas#323e20a4 03ec5cc8 1024 0001801b7480cb1080cdcb80000101000280000180bb340100010110dd80000180000101cb1080f080010002800000011b7485cb1084cdcb84000101000284bb34848f698000018000010100018093a282e85b7fabc380000180000101000080
=Text_add_any_int#d4608b4b bc03e0ef 512 49ce801375011b7480380e800b6f011b7401278901406101b39c011b7401bd3f0157bf0136e1011b7401278901e88f01c67301b39c01
=Text_add_int#b94fedba f617a545 2048 cb10801b7480271f7f585b7c000080
=Text_push_char#36f18d59 bf7107e5 8192 af20803f52809e7b76ff73751b7474ff7374609c01000174000076
=WordParts_list#fbe7c2b9 1abea02a 32 0001800001821b748210dd8010dd8010dd8010dd80253e80000280bb340110dd8200018054c880bb347c1b748210dd8210dd8210dd8210dd82253e82000282000101bb348200017cbb347f8644825a6480bb34809def0110dd0110dd0110dd01253e01000201000101bb3401000180abc37fbb340100017f00018010dd82000180000080
=add_cell#e222fd5b f94887c0 2048 00bd8046ba8018868082516c2a326c000001
=ascii_prefix_size#0c0b6378 aeaa3175 4194304 cb108030fd011b74801b747d10dd76000101ee00767fbb7d00017d1b7485cb108538b980e04085cad97d000173a8bc7d71fc6fae927d00017dbb34811b7489cb108938b97de040895f7b8131057cf5788100017dbc7f8070270100010100010110dd8000017e00017e000080
=build_table#c4df3f67 59939b62 16 43af801b748010dd8010dd8000010110dd801b747e585b7e1b748410dd84585b8443af01bb3484585b801b748e12e38e3f7e8e10dd80f43580bb34012a3201
=choose_index#ecc84296 f7564351 524288 277280
=clean_up#08b53f19 4f99c18e 4096 2a3280
=clean_up#2a6f36f2 4f99c18e 4096 2a3280
=digits_to_ascii#dd655fda 268d4c75 512 e8a1801b7486719c86000080
=either#b5b41935 00000000 524288 000080
=first_index_in_long#efe429f4 64989482 64 f080801b7480bb34011b7401b11701000201000101bb3401bb34801b748ab1178a00028000010100018010dd80000080bb34011b740110dd0138b901e040015f7b01d5e601f57801000001319901
=four_digits_to_ascii#121f4ab4 35a24ced 1024 71f8801b7485719c84000080
=next_lead#27c4a160 08711906 64 e17b8000010110308010dd800002803bab0120c180000180e76b0199c701fc4701bb3401345001bb34013c8001000101000101cb1d010001801b7485a3b885e8658400028499c701fc4784bb348434507fbb347f3c800100017f0001847a02841b74804e748000028013757a000080
=quick_hash_native#52bdaf92 941ad7cc 8192 b3148065e501320d80ee00701b7470a47c0165e501bb34016d3f7065e570000170cb1080d2e88065e5800001801b7477d5ee7765e57700017755c50165e501000101000177000180df6680cb1001c99c017c998065e5011cd380000080
=rest_is_utf#0082ef52 8ac8f84f 4194304 cb1080cb107cbc8179bc8179f2b77900017954c87c54c87c2e167c00027c00027c44e77c1b747cae927c1b7486e8c18600027cbb34781b748277a8828e5278bb346910dd7868080100017800017b00017600017800007ccb107fcb107abc8176bc8176f2b77600017654c87a54c87a2e167a00027a00027944e7791b747bae927a1b7482e8c18200027abb34781b748077a8808e5278bb347010dd7868080100017800017800017600017300007a00017f1b74851b7485cb107fcb107f46ba7e10dd7e10dd7f00017f10dd7f10dd7e00017e18377f909d7e1b747e00017e46ba0193a201cb10011b740100010146ba0193a201cb100100010100010100010100017b00017300017f1b748500017bbb348500017d00007f
=u64_mul_high#98b4209f 942dc7f2 134217728 b97480
=up_to_four_digits#4bbf96c5 61969e46 1024 aa5280
@std/system
=Disk_read_at_door#f16cd179 f2a66fbb 16384 3e808000018000010110dd80cb1080cdcb80000001000080
=Disk_read_at_yielding_door#f16cd179 94ab10c6 2048 60d780000180000101000101000101000101cb108010dd80cb1080cb108010dd01585b01000101000080
=OpenFile_clean_up#f3d4b350 4f99c18e 4096 2a3280
=OpenFile_read#705c398d 2f3177ff 2048 abc3800001801b74801b748012e30110dd01bb3401000001000080000001
=OpenFile_read_exact#3d0fb64a 607635ce 16384 cb1080cb1080cb1080cb10801b7480abc30154c8010000010000013e808000018000010110dd8084d98010dd800000800000012a32010000012a3201000001
=OpenFile_read_once#8a5183dd c48d73f1 2048 cb1080cb1080d19e800000802a32012a32012a32010000012a3201
=Path_display#a522c24a 9053e837 4096 3e80802a3280000001
=Path_is_valid#c8b64b09 5d204aa7 4096 2f4f80
=Stat_is_same_file#d640fd42 c6695464 1024 10dd80fcdf80000001
=append_without_marks#23e2290f 28ab4c79 16 75c280000280cb1080000180000280cb1001000101000101000280000180abc38910dd89cb1083f0808200028300020170f601c06d011b7401cb10012e1601253e0100020170f601000101585b01000101585b89000189000080000001
=goes_down_with_marks#ec4e130e 8d8e892b 64 000280cb1001f08001000201c06d011b7401cb10012e1601253e01000201f0800100010110dd01000101000101000101000180000180000282000180abc380bb340100018010dd8000010100018000018010dd82000280000280abc3800002800002800000010001803a6080
=has_mark#86c11b49 03c10b58 32 f080801b748710dd8746ba8146ba01000001bb3487000080
=is_plain_relative_path#c1f88d8b cd3362a5 64 000280cb1001f08001000201c06d011b7401cb10012e1601253e01000201f0800100010110dd01000101000101000101000180000180000282000180abc380bb340100018010dd8000010100018000018010dd82000280000280000280abc380000001000080
@std/tasks
=Notify_wait_for_test#aadc616a fc5b5ce2 64 3e80800000011b7480345001cb1001dbd3015415011b7401064401dbd301e2c301000180585b800002800002803e8001000101585b80f23e805c250100028010dd80a3b88010dd80585b010002800002801b74803e80802a3201000080000279412e01585b79000179
=sleep#b1192157 b1f9e07f 16384 d07680000080000001000001000001000001
=yield_now#a3502bbf 2f671a1d 32768 1a7080
@std/unix
=FileInfo_stat_door#b313a812 05e0d87e 64 3e808000018000010110dd80cb1080cb1080cb10801b7480cb10807d9780000001000001000001000080
@unicode/unicode
=cell_width#91701b51 f7ab4e2a 512 3e808000008030fd01
=format_table#c05846e3 eee7b587 4 0001801b74890001881b748dd15a8c1b748c44e78c000184bb348cbb34880001801b74890001881b748dcb108c1b748c00018c12168c00010100018c2b1f8cf0808c00010110dd8c00018c085f8c1b748c10dd8c00028ca83b8a3e808c75c28c00018c585b0100018c42b98ca83b8abb348cbb3488000080
=is_direction_mark#ef99df96 afe25815 256 10dd8010dd80253e80000080
=is_printable_ascii#80df8249 4f99c18e 1024 2a3280
=shows_nothing#45b2cd27 49b0a584 256 000180abc3803e8080000080000001
=trim_by_chars#d2c23e91 dbaf7729 65536 0001801b7482abc3803e80800001800000011b748010dd6d00010154c86dc93b0166a46d1b746d10dd6d70f66d38876d6b446dbb34013e806d1b7401cb10012e1601253e0100026d1b746dcb1001cb100100016d00010100016d00010110dd6d3e806d000101000080
