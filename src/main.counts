@
=equal#8224ec02 d84f7ce0 8192 10dd8010dd80000080000001000001
=equal#a54cf66f 486e8f6b 8192 10dd8010dd803e808010dd8010dd80000080000001000001000001000001000001
=routine_is_boundary_of_row#d3adf804 5eeb9c6b 131072 174f80b5b67efcdf7d
@./src/batches
=Batch_add#fb4c4f88 7418f958 16777216 3e808000017e00017e10dd801b747e00017d8ea37b0001693d367b10dd7e67d57be2f17b0001011b7401888e01000101ea747b7d977b00010100027b26e27b00017b92077d4cc0671b7467d1a201f080014e140178a567e2f1670001011b7401888e01000101ea74677d976700010100026726e266000167db137d4cc06e1b7470d1a26ef0806e4e146e78a56ee2f10100016e1b7470888e6e00016eea746e7d976e00016500026e26e26e00016edb137d4cc07b1b747ed1a27df0807b4e147d78a57be2f10100017b1b747e888e7d00017bea747b7d977b00016c00027b26e27b00017b4cc07b1b747fd1a27ef0807b4e147e78a57be2f10100017b1b747f888e7e00017bea747b7d977b00016d00027b26e27b00017b00017d00017d00017d00007e9e207e1b748038d780bb347fbb517e7d977e00017400027ea61d7ecb107c00017c00017c00027e46a37e00017500007e
=Batch_bytes#ea8d171c 045f3de2 8192 0001801b7488fd0a88cb1080b78280000001
=Batch_size#dab18833 f8e875a0 2048 0001801b7488b85e88000080
=Queue_bytes#470d7aac 2d49ca06 262144 10da80
=Queue_size#36910872 bba099ab 524288 01a180
@./src/bookmarks
=Bookmarks_each_value#68184e32 a7543fcb 256 0001801b748343af811b74895334893776880001892b0b811b749a31b49aabc381000181000001000080
=Bookmarks_each_value#87504114 a7543fcb 64 0001801b748143af7e1b74865334863776850001862b0b7e1b749731b497abc37e00017e000001000080
=Bookmarks_field_at#7cefc8d3 3bc758a5 131072 0001801b74838ea28237768000018270f680b78280000001
=Bookmarks_new#50281249 ec898f47 8 0001801b74900001901b7494d34393bb3490000080
@./src/buckets
=grow#3e408ae2 f322d964 256 d8e780725d80cb1080cb1080cb1080baff801b7401a0d001dbd3010001801b74953ae3951b749b34509abb349a7f649a0001951b749b00019a1b74a11fa5a0d0e39be040a00b2f9ba3b89be5ad9ae2f19100019a1b749d888e9c00019acd019b00017aec0d9b46ba96000101000196b8479b1b749ebc289e00019a440c9a0001951b749a00019a1b74a0ccdba0d0e399e040a00b2f9aa3b89924f999e2f1990001011b7401888e01000101cd0199000176ec0d9946ba8e00010100018eb847991b749bbc2899000199440c990001951b749b00019a1b74a0cb10a0d0e39be040a00b2f9ba3b89bab2c9a000179742b9b46ba91000101000191b8479a1b749cbc289a00019b440c9a0001950001801b7481cd017c000101742b7f46ba7e00010100017eb8477c1b747fbc287e00017cbb347c000080
@./src/cells
=Scanner_last_row_end#eb8b0ca5 cf51e28d 2048 0001801b748acb108a00018a00018000018a1b749674ac9638b98de0409600018a1b749610dd9638b98fe04096779b8a1b749610dd9638b97fe04096e7178af5be8a00017d1b7483d82682289e7d63c27da3b88acf7d8a54c88abb348a857501000080
=Scanner_new#c47a2a34 00000000 2097152 000080
=cell_ends#6a326b04 8569dfad 16384 585b801b748bcb108b00018a00018000018b1b749774ac9738b98de0409700018b1b749710dd9738b98ce04097779b8b1b749710dd9738b97fe04097e7178bf5be8b00017f1b7485d82685289e7f63c27d00018ba3b88faf788f54c88bbb348a85757e000080
=first_cell_size#257512d7 2cc44439 2097152 585b801b7480cb10800001800001670001801b748b74ac8b38b980e0408b0001801b748a10dd8a38b980e0408a779b801b748b10dd8b38b975e0408be71780f5be800001731b7478d82678289e7363c273a3b880eb988054c868bb3465857501000077
=unquote#bdeb0d4d 8f943328 512 f36880abc380bb348000017410dd80abc380000001a3b880abc3800000012f4f80000101000074
@./src/chunks
=Chunk_into_buffer#e5af6fc2 00000000 8192 000080
=Chunk_of#7d4bd680 243b67b4 8192 345080725d01cdbc801b7497cb109700019700017d0001971b74a374aca238b996e040a20001971b74a210dda238b99ae040a2779b971b74a210dda238b997e040a2e71797f5be960001931b7498d82698289e9363c293dbd397a3b898b30c9670f696cdcb9600000100ba96624497bb34978575010002801b747dc78a68244968000001000280000080
@./src/columns
=Column_add_long#ff0bcf1f 7ce777c5 131072 10dd800001790001800001801b748dcb108d00018abece8ca3b88b2e168b00018700028c19e78b1b748ecaff8ebb348c035a8b560b8bcb108b7d978b0000010001019e208b1b748d38d78dbb348bbb518b7d978b00018200028ba61d8bcb108b00018b00018b00028b46a38b00018400018b00018900028dbb348cbb348d000080
=Column_add_numerals#60ebf249 c448edab 262144 40e0800001780001800001801b748d3e808d00018c00018710dd8dbece8c0001888ea38b0001893d368a10dd8c10dd8a00017f78a58ae2f18a0001011b7401888e01000101ea748a7d978900018400028a26e28900018a00018b00018700028dbb348bbb348d000080
=Column_add_text#41de9566 bc7ad757 262144 40e0800001790001800001801b748d3e808d00018d00018710dd8db69e8da3b88c2e168c00018900028d00018c1b7495cb109538b986e04095388b8b00017f1b748b00018a8ea3890001893d360110dd8b000101db138b4cc0821b7482d1a201f080014e140178a582e2f1820001011b7401888e01000101ea74827d978200016e00028226e282000182db138b4cc08a1b748cd1a28af0808a4e148a78a58ae2f10100018a1b748c888e8a00018aea748a7d978a00018100028a26e28a00018adb13884cc0881b748bd1a28af080884e148a78a588e2f1010001881b748b888e8a000188ea74887d978700018200028826e2870001884cc0781b747cd1a27bf080784e147b78a578e2f1010001781b747c888e7b000178ea74787d977800017200027826e27700017800018800018b00018c00018900018700028dbb348abb348d000080
=next_cells#3f6e905f 502e4a96 524288 0001801b748e7dca8e3ae58e8e0480163d80bb3461507f80260d8e000080
@./src/data_files
=DataFile_each_cell_at#2b390c72 5b4bf36a 32 abc3800001801b7499000199981d9b9d4d9810dd99000199000101ea7399253e990002997da601253e01000201f080013e8001000101000101000101000199abc3990001992ebe01825199cc9599000199abc3011b74011b74011b740154c8011b7401000101585b0100010110dd9910dd9900019934500110dd0193a201cdcb01000101000201bb34010001010001991b749b988c991b749b1b7499585b995c2501000299585b99bb3499bb349910dd9900019900010110dd9900019900019900010110dd9900019900010110dd9900019900010110dd99000299bb349904ab0104ab01000001243f98c6dc9804ab01abc3803e80802a328004ab0104ab01000001
=DataFile_each_cell_at#fec263cd 5c7e15a6 512 abc3800001801b7499000199981d999d4d8b10dd99000199000101ea7399253e990002997da68b253e8b00028bf0808b3e800100010100018b000101000199abc3990001992ebe8d825199cc9599000199abc3011b74011b74011b740154c8011b7401000101585b0100010110dd9910dd9900019934508a10dd8a93a271cdcb71000101000271bb346d00018a290f99abc301000101000201000101000101585b0100019910dd9900019900010110dd9900019900019900010110dd9900019900010110dd9900019900010110dd99000299bb349904ab0104ab01000001243f8bc6dc8b04ab01abc3803e80802a328004ab0104ab01000001
=DataFile_inspect#baa655d6 b0257d2a 2048 82518010dd8010dd80abc380abc380c4958030fd01cb10800001800002800001013e808000018000010181eb8010dd821b7480abc38000018004ab012a328004ab010000012a320130fd01000001
=DataFile_read_chunk#8d4b49e4 698cd84a 8192 abc3805a7f80725d73abc380000180abc301abc301253e01a3b880abc3803e8080a801802a3280abc30130fd0104ab0104ab0104ab0104ab0130fd01000001
=DataFile_read_header#9a302985 0a2325d3 2048 001180abc3800001801b7484000283000183000101bb34833e808010dd0181eb80000080fd09012a3201000001000001
=DataFile_read_rows#504eea71 642ed51e 2048 abc380585b80b29d80783c8000018000017710dd8010dd800ad880000180585b0100018000020110dd013e8001abc30130fd0104ab013ab701000101abc3803e80802a328004ab0104ab0104ab0181eb0104ab01000001
=last_nearby#19f28df3 0eeec963 131072 988c801b7489a1fe89a1fe89bb3489000080
=read_bytes#6a870a2f d413f2b2 131072 abc38010dd8000008030fd01000001
=read_sample#d5939716 38ad1bcc 2048 000180c495800001801b749710dd97bb348dbb34970001801b749710dd97bb3482bb34976f4e80cb1078000080c6dc73000001
@./src/field_masks
=Pool_lengthen#163cbf1f 8c54ae73 1048576 345080d46d76db1380756980725d80000080000001
=Pool_rows_left#2ec82d43 05e73ae0 1048576 871c80
=Pool_settle#0dc772b0 f0a5b2ff 131072 0001801b748f56cf8fcb108f9c2786d3d38f000080
=Pool_widen#5d57b5f0 3ea5ce00 1048576 93a280cdcb80a3b883c29782fb0682000001099180000001
@./src/layouts
=Row_fits#88aae738 2d495103 131072 477f80
=Row_is_padded_title#1cfb7d61 ac37000f 2048 cb10802a3201000080
=field_names#59e29b0f 46aafaf1 2048 585b801b7484c641830001801b748410dd839c2769abc38310dd830001839c2701bb3483000080
=first_row#37e9d087 d04e71f8 2048 585b801b749010dd909e6590253e8f0001904e6190253e900002907da67d253e7d00027df0807d3e800100010100017d0001010001900002901b748d10dd9000018d10dd90abc3830001830001690001830001900001900002906d9790bb348fbb349000010100018010dd801b7480000180000101000080000001
=first_rows#700dcc2f fc61272e 8192 585b801b748e10dd8e9e658e253e8b00018e4e618e253e8e00028e7da67a253e7a00027af080793e807700017700017a00016a00018e00028e1b748dabc38ebb348e00028ebb348d00018e00018e00028e6d978ebb348abb348e00016a00018010dd8000018000016acb1080000180585b6f000080
=guess#f382cb32 2f7b1998 2048 0001801b7485abc385000180bb348510dd8000016b0001801b748000027210dd720001017d977210dd72000172000201cdcb017d9701000101000272000201000172bb347200018010dd8000018000016b10dd8000008000006b
=try_separator#1cb4a48d a3c966be 8192 585b801b748bbb348b0001801b748b1b748b000187bb348b10dd8000017f00017b1b748710dd87bb3487bb348700017b1b74870001871b749210dd92bb3492bb3492000287000287cdcb017d9787000287000287bb348700017b10dd8000017b1b74873e8087bb3487bb348700017b1b747b3e807bbb017b00016d00027b00017bbb346d00010110dd7b1b747bd7106d00000100007b00000100007f
@./src/links
=Link_found#5f492e41 4f99c18e 32768 2a3280
=Link_may_be_chance#6373d70d 75e0d4e8 8192 b21d80253e808068803e8080000280000180000180000080
=Link_missing#1a76e7c6 b98e3bdd 8192 368280
=is_serial#a46a116e 90fe1323 16384 28da80fb1d80000074
=links_to#e5da406d 35d7fab2 4096 0001801b749910dd9910dd99691c99000180000199bb3499000080
=propose#8b555db4 200e51e6 4 0001801b749510dd95585b94bb3495000080
=spoiled_targets#893993e8 1a5e78c7 4 0001801b7495f5789528da91585b8e1b748eee1201000101bb340100018e00028e00010100018ebb3495000080
@./src/long_values
=Store_add#334a6fd7 fbb334ae 2097152 dcfc80
=Store_is_nearly_full#a5baa8e0 afdcce09 32768 b78280
@./src/main
=warn_of_odd_rows#ba92f810 4c311399 4 0001801b74921b7492869a019e6592909f0143af01000001bb3492000080
@./src/mismatches
=Mismatches_consider_block#d972cb93 71416867 1024 0001801b748a988c8a1b748b0001841b748a533489377689000189cb10841b748410dd840001841b748a34418a0001840001010001841b748a00018aa3b88a504a01bb348abb3484bb348a000080
=Mismatches_join#790aca11 358fdbe1 16 0001801b74900001901b74900001881b748c015f8cbb3488bb3490000080
=keep_if_early#960b5e28 81dff6a0 131072 0001801b7483732c8237768200018210dd80000080cb1075000174585b70000075
@./src/overlaps
=Overlaps_count_block#b5747fc7 5846215c 2048 0001801b748e00018e1b7494b79d943f7e8e28da802a327b10307f1b749110dd9100017abb349100017f00017f1b748c988c8c1b7492b79d9293a28ccb108c0001861b748d00018ca3b89690689693a2959a5695000001440c96bb348c0001869e658c1b7482725d8200018200018c1b749a988c9a1b749fb79d9e93a29a3d0c9a000001bb348c00000100007f
=Overlaps_count_by_rows#8f205a97 aa7ac927 256 0f35801b74910001911b7497000197a3b899f8cd96bb3497bb34910001801b74910001911b74973f5e9686b99693a2019a56010000010001961b749b04cc9b1b7487725d87000187702f9b3d0c9b000001bb3496000001bb3491000080
=Overlaps_count_cells#dce787b4 f6501527 8192 3f5e80b78280000001
=Overlaps_in_both#3571c881 ecb24456 33554432 04cc8000007e457b7e
=Overlaps_join#19f68816 1ff7a738 32 0001801b74943f5e943562943562948d5e940000010000010000010001801b74949e65940001920001941b74a73f5ea73d0ca7000001bb3494000080
@./src/passes
=Pace_flush#0f337e90 17f2fdd0 1024 fe21806ffc808e3f802a328000006e000001000001
=Part_schedule#cadd6dc1 5d73a214 8 0001801b7490dd7990585b905c2584000290000190000181bb34902a3280
=wait_for_turn#d5c3af90 fe3ece95 8192 00018093368d000080585b8d000070000001
=work#bb240d5d 5e53e344 32 f5ea80abc38fe01b8f82518f00018f663f01585b0193a28f66778f7ee08b00018b0002790001790001012a327900018f000001000001abc301585b0100018f0002012a3201000001abc3800000800002010001010001012a3201
=worker#683794d0 df4bd03f 512 be99808676800001010002800e2c80cb1080cb108054c880cb108070f6801b74809c27800000802a32012a3201000001
@./src/piles
=Pile_add#eb854905 3775c471 2048 0001801b74953e8095000101bb34950001800002800000010001801b7484cdd283000080
=Pile_gather#306f8bc7 b982cd0b 4 0001801b7482abc38010dd8000018000010110dd8010dd80abc3800001801b749210dd923e80920001921b7492cb109277b492000101000292000192bb3401000101000292abc392585b92000001585b01000192bb3492000180000001abc301585b01bb3480000001000001000080
=Pile_size#565d10ce 7d80f005 32 0001801b7490eddc90cb1080b78280000001
=is_hidden#bf8905e3 5d66f939 2048 000280000101000180abc380bb3401000180cb10800001808e528010dd800001010001800001013a6080
@./src/readers
=Reader_add_cell#e7ce662d ac70ee75 8388608 082580253e800002807da67f253e7f00027ff0807f3e800100010100017f00010100017babc3800001802ebe78825180cc9580000180abc3661b74661b74661b746654c8661b7466000101585b6600016610dd8010dd8000018034507910dd7993a276cdcb76000101000276bb347600017710dd80560b80cb10807d9780000001000101585b80000180000180000280000080000001000001
=Reader_read#3a98a5ee 5a88cb5c 8192 d39180cdcb8010dd8800018010308810dd880001881b7496a3b896abc30100010100000113929610dd88bb34881b748e3c3b8dea738dcdcb8d00010100028d12168c2e208b00018caf4a8d1b748c585b88cb108c585b8a1b748c2e208b1b748c1b74882e20881b748ccb10882e208700018c00018972738da95d8d1b7495abc395e126953d0c9500000100010100018d00000100018410dd8dbb348d000001000188000080000001
=RowCounts_add#fda711d8 7ed88a2d 8192 93a28035628086b98010dd01000101103001000080000001000001
=Tally_add#b0485176 0773a6c5 32 0001801b74943f5e943d0c940000010001801b749110df91000080
@./src/regions
=Region_add_long#5fa0e34f 4a92588d 32768 ed81801b748a34498a0001801b749293a2921b74926c7e92b42f921b7498646b98d0e390e04098a3b8922568909d92900000010001901b7496a3b896d0e394e040966dbf9000018b82638fd0788f34507a725d7a00017a93a28fcdcb8f000001a33001bbe5011aff011aff01bb348f000292bcc38bbb34921b748c46ba8c00016200018c1b7493646b92d0e387e04092a3b88c2568879d928700000100018c1b7492a3b892d0e391e040926dbf8c00018a82638ad0788a34506d725d6d00016d93a28acdcb8a000001a33001bbe5011aff011aff01bb348a00028cf4698a00018c93a280356280cdcb801b7490cab19087c58dcdcb8d00000185b39010dd90000101988c901b7497646b96d0e390e04096000190a3b890baf590008a8dbbe58d1aff011aff8d04728f68308fb60286cdcb8600000100018f10dd8f0001860dfc8fbe058f00018d2c008d02748d1aff8466a48fcb1d7a0001871b748ea3b88dd0e38de0408d66aa870dfc79bbe5791aff01fd6879356279cdcb79bb3490000001000001bb34877e34801f7180000180585b0170f680000180585b01000080000001000001000001
=Region_add_short#02191255 d91a1276 16384 b0ff801b748a4c2a8a0001801b749293a2921b749257c092fccf921b7498646b98d0e391e040980001921b74940001921b749810dd98d0e391e04098e41092a3b892e20691744190cdcb9000000100018d10dd910001900dfc8dbe058d0001852c008d02748c1aff88779b9100018e1b7495a3b894d0e391e040946cb28e00018b1b74903f7e8f553d8dbbe58d1aff01e0408d000292bcc38bbb34921b748f46ba8f00016400018f1b7495646b95d0e388e0409500018f1b749100018f1b749510dd95d0e388e04095e4108fa3b88fe20688744184cdcb8400000100018710dd880001840dfc87be058700017d2c00870274871aff7f779b8800018f1b7495a3b894d0e393e040946cb28f00018e1b748d3f7e8c553d8abbe58a1aff01e0408a00028ff4698e00018f7e3480dafb80000180585b0193a280213580b78280000001000001000001
=Region_add_short#456c843a d91a1276 16384 b0ff801b74874c2a870001801b748f93a28f1b748f57c08ffccf8f1b7495646b95d0e38ce0409500018f1b74930001921b749810dd98d0e38de04098e41092a3b88fe20685744182cdcb8200000100018310dd850001820dfc83be05830001822c008002747e1aff7d779b8500018f1b7495a3b895d0e392e040956cb28f00018c1b74923f7e92553d8ebbe58e1aff01e0408e00028fbcc38cbb348f1b748f46ba8f00016600018f1b7495646b95d0e38ee0409500018f1b74930001921b749810dd98d0e38ee04098e41092a3b88fe2067e744179cdcb7900000100017e10dd7e0001790dfc7ebe057e00017d2c007a0274791aff76779b7e00018f1b7495a3b895d0e393e040956cb28f00018d1b74903f7e90553d8cbbe58c1aff01e0408c00028ff4698d00018f7e3480dafb80000180585b0193a280213580b78280000001000001000001
=Region_add_short#50c4c9eb d91a1276 16384 b0ff801b748a4c2a8a0001801b749193a2911b749157c090fccf911b7497646b97d0e390e040970001911b74940001931b749910dd99d0e391e04099e41093a3b891e2068f74418dcdcb8d00000100018c10dd8f00018d0dfc8cbe058c0001862c008b0274891aff89779b8f00018f1b7495a3b895d0e392e040956cb28f00018b1b74923f7e91553d8ebbe58e1aff01e0408e000291bcc38bbb34911b748d46ba8d00016700018d1b7494646b93d0e389e0409300018d1b749000018f1b749610dd95d0e38ce04095e4108fa3b88de20686744183cdcb8300000100018410dd860001830dfc84be058400017f2c00840274831aff81779b8600018d1b7493a3b893d0e392e040936cb28d00018c1b748f3f7e8e553d8bbbe58b1aff01e0408b00028df4698c00018d7e3480dafb80000180585b0193a280213580b78280000001000001000001
=Region_add_short#ac4fcb87 d91a1276 16384 b0ff801b748a4c2a8a0001801b749293a2921b749257c092fccf921b7499646b98d0e390e040980001921b74920001011b740110dd01d0e301e04001e41001a3b892e20690744190cdcb9000000100018810dd900001900dfc88be05880001852c00880274861aff85779b900001911b7497a3b897d0e394e040976cb29100018b1b74923f7e90553d90bbe5901aff01e04090000292bcc38bbb34921b748c46ba8c00016700018c1b7493646b92d0e386e0409200018c1b748c0001011b740110dd01d0e301e04001e41001a3b88ce20686744186cdcb8600000100018010dd860001860dfc80be05800001792c007f02747d1aff7d779b8600018c1b7492a3b892d0e391e040926cb28c00018a1b748c3f7e8a553d8abbe58a1aff01e0408a00028cf4698a00018c7e3480dafb80000180585b0193a280213580b78280000001000001000001
=Region_extra_bytes#5a86cc54 02237a97 131072 925d801b7485eddc859dac80b78280000001
=Region_fill#6b885158 9ffe0798 32768 f9f1801216843e80843e8084f02f8400000138cc841b74898dfe88e3c68410dd8310dd8210dd810001801b7486abde863776010001862cae80585b7e000181585b7f000182585b7f000183585b7f000184000080
=Region_is_crowded#37a8e0e0 738c4209 131072 136280
=Region_is_out_of_rows#a0eabba7 4f99c18e 131072 2a3280
=Region_read_value#dfb613a9 c3e0928e 32768 10dd802e9370b9b180000080
=max_load#fb44e634 49c24ec7 262144 714b80b78280000001
@./src/repeats
=CellSize_where#943d2428 ab021bcf 67108864 cb1080cdcb80000080
=Repeats_new#f69726b1 02195572 32 36d7801b749bbb349ba21980
=Repeats_record#94cf611b 4ffd6c50 524288 cb10801b74801b748093a27d00016500017d2d647f00016f00017f000080000001
=Repeats_remember#e478b3cc bfc0dff5 262144 0001801b748c3e808c00018b00018710dd8c58168b7d978b00017b00028bfc587b7d977b00010100027b84cf8b779b8900018a00018b00018bbb348c000080
=Repeats_sift#75352522 33af7ba9 524288 0001801b748d3e808d00018d00018610dd8d9fac8d00018600028dbb348bbb348d000080
@./src/reports
=file_table#24805635 9bba8c19 4 0001801b7492db87922a3280
=link_text#007d0ae5 ac31c126 4096 072c80000080585b731b7477c641761b747377b473e21573
=percent_text#85a62791 89cdffdf 4096 929d80
=text#703787b3 419bd058 4 585b801b7494ee129400018cbb349443af801b748cc6418c0001801b74943e8094000194bb349410dd80585b7e1b7494c64194e21580
@./src/schedules
=Schedule_finish#79126c38 a2624c9e 8192 308680b78280000001
=Schedule_new#3c20f6b0 8a919d40 8 585b801b7490c641900001801b7490bb34900001801b74909fa190cb1080b78280000001
=Schedule_next#e9e096a9 820ce80f 524288 10dd80174f808218750000710001801b7483abc382d078823e8082bb34824bd27110dd80000063000080
=SharedSchedule__SharedSchedule_finish#3f9ff16c 4f99c18e 8192 2a3280
=SharedSchedule__SharedSchedule_next#948a1da8 4f99c18e 524288 2a3280
=SharedSchedule__finish#acb26ab6 4f99c18e 8192 2a3280
=SharedSchedule__finish#eb60b45f 4f99c18e 8192 2a3280
=SharedSchedule__next#8348d14f 4f99c18e 524288 2a3280
=SharedSchedule__next#acb26ab6 4f99c18e 524288 2a3280
@./src/surveys
=Survey_of#7fbdde54 1eeb1626 4 9a28800001801b7495c64195585b801b7494121694000187bb34948251802a3280000001000001
@./src/sweeps
=count_region#28957912 fe073512 128 0001801b748f3f5e8f3d0c8f0000010001801b7485bb3485244e801b749a1b74a036bfa037039a1b74a00001a01b74a62817a6d0e39ee040a60b2fa0a3b89e40fe9d3ae39d3e799d00000100000100019a1b74a000019f1b74a5795ea5d0e3a0e040a50b2f9fa3b8a1bb1ca0c30801d399a0e5e39d0001961b74a3eb44a31fcda3bb34a300019dff83a0cdcba00001010002a043af9c00019f0001a0cb10a174419acdcb9a0000010001a010dda010dd9a988c9400019a0001a0a3b8a2c297a1fb06a10000010001a01b74a23f5ea186b9a193a29d9a569d0000010001a11b74a104cc9b1b748d725d8d00018d702f9b3d0c9b000001bb34a10000010001a0440ca054c89abb349a000180af209b0f549b902a9bd39901e5e3010001011b7401eb44011fcd01bb3401000101ff8301cdcb0100010100020143af01000101000101cb109cb60294cdcb9400000100019b10dd9c10dd94988c0100019400019ba3b89ec2979dfb069d00000100019b1b749e3f5e9d86b99d93a2019a560100000100019d1b749e04cc9b1b747f725d7f00017f702f9b3d0c9b000001bb349d00000100019b38c29b0001801b74850001851b74890001891b749b57bf9ba7b297000196bb349bfc0389bb3488bb3485000080
=search_region#038f0926 b0542153 64 0001801b7485bb3485244e801b74991b749f36bf9f3703991b749f00019f1b74a52817a4d0e39fe040a40b2f9fa3b89fc7819fcdcb9f1b74a1988c9f1b749f1b7401585b015c250100020143af01bb3401bb349f440c9f0000010001991b749f00019f1b74a4795ea4d0e39ce040a40b2f9fa3b89d76be9c74419bcdcb9b00000100019710dd9c988c9b000197a3b899c29798fb06980000010001971b7499988c981b74981b7492585b925c250100029243af92bb3492bb3498000197440c9c54c899bb3499000180af209e36a39eb60296cdcb9600000100019e10dd9e988c9600019ea3b8a1c297a0fb06a000000100019e1b74a1988ca01b74a21b74a0585ba05c25010002a043af82bb34a0bb34a000019e73a39e0001801b74850001851b748a00018a1b749b57bf9ba7b295000194bb349bf02f8abb348abb3485000080
=source_bookmarks#8097dd5d 7d37c8a6 64 0001801b748f10dd8fd5818ab5e47ebb348f1b748000007f00017c1b74941b749b36bf9a1030941b749a00019a1b74a0cbbca0d0e397e040a00b2f9aa3b8984ee197000197440c9754c894bb34942a327c
@./src/value_keys
=InlineSize_where#614f5d48 ab021bcf 67108864 cb1080cdcb80000080
=unpack#422abbd2 ff622872 2097152 7f0c801b740131d001000001ff6101199b80000180585b0138c8801b7483199b82000182585b01bb3482000080
@./src/value_table
=SharedTable__SharedTable_exchange#2ca12366 226fa55c 32768 abc380000080000065
=SharedTable__exchange#8ab2af5b 226fa55c 32768 abc380000080000065
=SharedTable__exchange#c0dca2f5 4f99c18e 32768 2a3280
=Table_bytes_left#a37ee889 2c1ff95e 65536 c1ab801b7488eddc88cc3880
=Table_exchange#8213fd43 585f0228 32768 10dd805fd48000017b0002800000010002802a3265a3b881b5c181000080440c7e00007b
=Table_lend#87702419 bc9bcc46 32768 9e65801b747f95b87b1b747f1b747bed687b00007b46ba7f992f7f00000100007b
=Table_plan_growth#b8f31439 c2a57618 32 0001801b7488eddc882326806a9f80000180d15a7593a201cdcb01000001000175000175000080000001
=Table_take_back#60365471 8c297df1 32768 166b8000017e988c7e0338803e80801216010001013e80800001013e808010dd6d5f656ccacd80
=flush#5e4ec44a acf63b67 2048 585b80abc38810dd88447988585b7c825188302888000188abc383000080585b8200018800006e
=regions_with_over#910e6a6b e68e2ebc 8192 0001801b7488121688cdbd85bb3488000080
@./src/values
=decode_windows#18baaca8 80ad0f02 524288 f4b380725d6a00018093a283f368821b748ccb108c38b984e0408ca659820001801b7489d74d89000080
=value_of#b06616b7 052d9752 8192 abc3800001802ebe70825180cc9580000180abc3011b74011b74011b740154c8011b7401000101585b0100010110dd8010dd8000018034500110dd0193a201cdcb01000101000201bb3401000101585b80000080000001
@./src/waits
=Wait_pause#43b613e8 bd666340 524288 93a280756980585b7e585b7e000080000001
@printf/printf
=replace_control_chars#63d67a3d 081c5df3 4096 abc380000080000170abc37ccb107ccb107ccb107ccb107210dd7c10dd7c10dd7ccb107ccb1001cb107ccb1001cb107ccdcb0100017c00017c00017c00027c00010100017c585b7c000070
@std/cli_syntax
=scope_of#5d7ef603 deac5313 16 000180cb108010dd80cb10011b740110dd010001010002800001801b748510dd850002840001841b7486bb348410dd84000182000184bb34851b7480bb3401000080
@std/cores
=Deal_deal#34ee8689 3de78db5 256 abc38004ba0110dd80cb108000027b1b747800007600007a7446803a2f0100018000028061120100028000028010dd01000001caa980
=Deal_next#2dd1d0a2 78c56990 512 95c680585b01e42501585b0100028013757f00028000027f00017b585b7f00028010dd7f10dd7e585b7c10dd80000175000080000001
=Deal_take_turn#2b92ec47 59cbece9 256 10dd80cb10010000800001011b740110dd011b7401da0c0183b80110dd01000001000001
=map_share#c2421909 f3b62d1a 32 00018010dd82585b80000182000283585b0184d983585b7c585b7c10dd82cb10801b7480abc380000180ba8a7910dd8000018057bf821b748077b40100018045b380585b79000180000080
=map_share#f1c63610 4cc61330 16 00018010dd89585b89000189000289585b0184d989585b85585b7c10dd89cb10891b7489825189abc389000189000201000101000101585b0100020100010100020100010100010100010100010110dd8900018957bf891b748077b40100018045b389585b01000189000080
=merge#e623c781 f4e691c3 8 8e04801b74821030801b748310dd82cb10820001811b748baf208bb1768bbb348bdbd3811b7489227388000181bb34820001801b748b909d8baf208bf0808b00010110dd8bc6198bbb348bbb34802a3280
@std/file_steps
=metadata#580cd099 127c53f6 2048 abc38000008010dd0110dd0110dd0100000110dd012a3201000001
@std/hint
=cold_path#9b73da66 00000000 4096 000080
=no_inline#bdc64ade 00000000 8192 000080
@std/io
=File_own_stat#32059e15 95d8559c 8192 3e808000018000010100038000008030fd01000001
=File_read_at#368c963d 85be25af 8192 abc38000008004ab01
=File_read_exact#46e8fb47 85be25af 131072 abc38000008004ab01
=File_stat#1d2c2f2c 226fa55c 8192 abc380000080000001
=inside#cda993b4 84bf86a6 2048 abc38000008030fd01
=open#9a02eef1 226fa55c 8192 abc380000080000001
=open_for_reading#400e7556 8627a744 8192 0003800001800001010001013e80800001800001010003802a328030fd01000001
=stat#402ba1c3 612405f5 2048 abc38010dd802a328000000104ab01
=stat_from#037e91ff 00000000 2048 000080
=walk#ef01dffd e7b42128 4 abc380dbd3801b74902273900001801b74928ef692bb3492000001000080000001
=walk_by#f374aaa1 b6356d10 4 0001801b7482f0808000018010dd8210dd80000180abc301000101abc380000180ba8a0100010110dd80dbd3801b74902273900001801b7492f57892000192fdd50110dd924d7201000201000101000101000001bb3492000180abc30110dd0110dd012a320110dd01abc30100010100010110dd010001010001010001800000012a3280
@std/parallel
=find_cuts#1de534f0 58ab5e07 8 bb34801b748b6f6e8bbb348a00018794b08ba5348b000183bb348b000080
=merge_path_search#7ce4ed99 002120d6 512 d7ce801b748869ca88bb3485000188000080
=merge_piece#395a18f3 34fe7cc7 512 0001801b74821be580bb347f00017ca09e80f0807946ba80cb1080cb108070f68070f68070f68032c2801b748069f280bb3480000080
@std/prelude
=Bytes_find#318fd9d7 304e1fde 8388608 1b74801b747e10dd5b000101ee005b7fbb7e00017e1b748610dd8638b97ee04086cad97e00016ea8bc7e71fc7eae927e00017ebb34811b748810dd8838b97ee040885f7b8031057ef5787f00016dbc7f7f702768000101000168000080
=Bytes_find_by_lanes#c5cb509b 203b18ad 32768 10dd80000001c78a8000000110dd80909d80abc37110dd01cb10011b740110dd013116016a690100010110dd016a6901000101000201000001000071bfb480bb3401cb1080585b01ef2a805da07f1b748592fc8538b97ee04085f0807f1b748592fc8538b97ee0408562bd7f1b748592fc8538b979e04085f0807f1b748592fc8538b979e04085b7157fcb107d00017d1b748192fc8138b901e04081f0807d1b748192fc8138b901e0408162bd7d000178000180a83b80a3b880fa757f34507f10dd7f31167e6a697e00017b10dd016a690100010100027fcb107ecb100100010100020110dd7e00017e9a627b00017e10dd8000017e10dd7e00017eabc301000101000101000080
=Bytes_find_bytes#ffef8617 4f99c18e 32768 2a3280
=Bytes_find_in#3f42f744 dd8dc734 32 1b74801b748010dd7f000101ee007f7fbb7d0001801b7488b75d88000188000101cfde8838b901e04088cad980000180a8bc0171fc01ae9201000180bb34011b7401b75d01000101000101cfde0138b901e040015f7b01310501f57801000101bc7f01702701000101000101000080
=Bytes_int_by_words#b349f68d 1361bb06 2097152 303e80cb108086c87f00017f61ab0110dd7f1b7401503f0100010161ab0110dd0100010100010110dd0181c201000101000101503f0100010161ab0110dd0100010100010110dd010b600100010100017f10dd7f00010100007fcb107dcb107d000201e6810100010161ab0110dd01000101000001cb107d33ef011b74011b740100010159400110dd01c93b01000101cb1001909d01c93b0100010110dd0100010100010110dd01e76b0100000100000100000100007d
=Bytes_is_utf#36479d57 28170a05 16777216 abc38000007f2a327d
=Bytes_less_words#cc27db81 d96c8b81 262144 82188010dd01c7c60153d601f4618024d4801b74687cd86824d468bb3401c7c601
=Bytes_parse_any_digits#a853157b 0b24ce05 2097152 10dd800000010001801b74837c1383c93b821b748327897e82188300018200018010dd831b7482bc938275a10100000132d801bb3483000080000001
=Bytes_parse_digits#83df6be4 a61ca838 2097152 10dd8010dd801b7480000101abc38000015400018010dd800000542a3280
=Bytes_quick_int#93b3fae6 a5684235 2097152 10dd801b748000007ccb108033ef561b74561b745600010159405610dd563f52562a3280
=Bytes_span#d5b3fbc9 3cd1e861 4096 1b74801b747610dd01000101ee00017fbb760001761b747eb75d7e00017e000101cfde7e38b901e0407ecad976000176a8bc0171fc01ae9201000176bb34841b748cb75d8c00018c000172cfde8c38b972e0408c5f7b84310570f57884000180bc7f8370270100010100010110dd8000017000018010dd80662b800000802a3201
=Bytes_starts_with_no_case_ascii#ecb080f8 ddb8cc58 2048 1b74800000011b74802a3201cb10800001011b740160b3010002010001011b740151210183f801000101000201f080011b740160b3010002010001011b740151210183f8010001010001013a60012a3280
=Bytes_starts_with_words_no_case#0f83923a b9589f3f 2048 cb10806c7f01998201000001cb1080080f8010dd01cb1001cb1001bb3401000101cb1001cb1001bb340100010110dd0156cf01cb1001bb340100010156cf01cb1001bb340100010110dd0170f601cb1001bb340100010170f601cb1001bb3401000101253e01000101000001
=Bytes_trim#62fb3c28 62aef67a 2097152 30fd80
=Bytes_trim_end_chars#5fadb8aa 59dc4429 16777216 0001801b748054c88057ce8000016b000280f0806a000080
=Bytes_trim_start_chars#690d4b31 a8cbcff2 16777216 0001801b74801b748057ce80000101000280bb347b000080
=Bytes_utf#caf78742 65965512 16777216 3e8080000080000078
=Bytes_utf8_lossy#c892f722 eea4e932 8192 abc3800000800001011b7401cb1001cb1001cb100146ba0110dd0110dd0100010110dd0110dd01000101183701909d011b740100010146ba0193a201cb10011b740100010146ba0193a201cb100100010100010100010100010100010100010193a2010001011b740177a8018e52010001011b7401bb3401f08001000101abc30100010100010110dd01000101000101000001
=Char_is_space#fad1b8a0 157a1e6f 2048 1b7480cb107ecb107e253e7e00007e10dd7e10dd7e10dd7ecb107ecb100110dd7e10dd7e10dd7e10dd7e253e7e00007e
=Deque_empty_slot#3b05dd9b be6f706e 1048576 93a280f0807e00017e10dd80000001000080
=Deque_full_slot#22c68078 be6f706e 1048576 93a280f0807c00017f10dd80000001000080
=Deque_grow#81248af6 e46a2a91 32 8cdd801b748dbb348d71fc801b74803f7e01000080
=Deque_pop_front#26389711 cf6cf3a7 1048576 10dd800000012aa680
=Deque_push_back#4ab708c7 3afcee39 1048576 10dd80585b63abc38000000187af80
=Int_with_commas#a9b94783 62aef67a 16384 30fd80
=ListParts_list#13f3f251 74c37a20 8 00018010dd8b00018010308b10dd8b00018b000080
=List_filled#4cf3efd0 4f99c18e 32768 2a3280
=List_filled_with_copies#05312a0c 320fb825 32768 0001801b7486bb3486000080
=List_filled_with_copies#9511443c 320fb825 256 0001801b7491bb3491000080
=List_filled_with_copies#f47e636d 320fb825 8 0001801b7494bb3494000080
=List_grow_exact#3104de16 4f99c18e 32768 2a3280
=List_put_le#ddc501f7 3d5c67f1 16777216 b9ee80
=List_put_le#f232c5f2 44e0d143 8388608 769380
=LogLine_formed#bec5dee6 22255968 1 000180abc38b00028b10dd01422501cb108bcb10019e0e01cb108bcb108bcb108bcb100110dd8b10dd8b10dd8bcb108bcb1001cb108bcb1001cb108bcdcb0100018b00018b00018b00028ba3b801758801585b8b00018b00018b00018b000080
=Map_find#d7c2cc5b 8c3a0502 16384 1b748000017f1b748100028000017dbb347f00017d00007f78a57c10dd7c585b7c43af0100017cabc301585b0143af0178a501abc30100010100010100000124e77cd2607bc93b7b000101a3b87900010100017900047c00007b000079825101000101000101000001000001
=Map_find_room_by_probing#df00bf61 83fbf4f0 128 0f7880585b8078a580585b8043af014a6d8078a57e46ba7e00007eabc37dabc301585b0143af01585b0100047d00000100007d2a3201000001
=Map_increment#54e53580 012e393c 8192 abc3801b7401000101000101dee201bb340100010110dd01000101000101585b80000080
=Map_new#52cf722f 00000000 2048 000080
=Map_set#5006a091 ab9f33e2 8192 cb10802a32011b748000017f1b7481000280000101bb348000017f10dd7f0001011b747f00017f78a57b10dd7b585b7b43af0124e77bd26001c93b01000101a3b87b00010100017b10dd7b00010110dd7b1b747b000201c4537b64520100027b00017ba38f750001010001750005800001018cf57b00bd75000180000080000001000001
=Size_where#7fc29975 ab021bcf 131072 cb1080cdcb80000080
=Slice_all#176b0a30 38b55e9b 524288 0001801b748410dd84bb348300007f00007c
=Slice_all#ce7b913b 6e84096d 32768 0001801b7486cb10857d9785000101000285bb3485000001000080
=Slice_any#06d8fe07 b7de37da 131072 0001801b7485abc385000001bb3485000080
=Slice_any#6592af49 bbc53896 2048 0001801b748010dd80000080bb3477000070
=Slice_any#c5b7bc2f bbc53896 2097152 0001801b748110dd81000080bb347e000077
=Slice_are_runs_mixed#3d6f48ca 56e93ac4 256 ec0e801b74801b740100007728788000017b7d977f10dd8000017f00027bcdcb017d977b00017b000280282a8000017c7d977f10dd8000017f00027ccdcb017d977c00017c3a6080000075
=Slice_bucket_for#9586ecbb 17593f18 64 c641801b74843e37840001827d978210dd84000182000282cdcb017d9782000182f0c584000080
=Slice_copy_each_from#08396ecf 47e387cb 64 585b801b748ebb348e000080
=Slice_copy_each_from#8ef29e67 47e387cb 128 585b801b7483bb3482000080
=Slice_find_buckets#d2e238c6 a8816b57 2 585b8093a2903f7e901b74953e37950001937d979110dd95000191000293cdcb017d9793000193193d950001947d979110dd95000191000294cdcb017d9794000194193d950001947d979110dd95000191000294cdcb017d9794000194193d950001947d979110dd95000191000294cdcb017d9794000194f0c5953130900001801b7482403080000080
=Slice_group_by_bucket#93297ffa a3d4db4f 2 f10c801b7494cb10941b74940001947462940001801b748a01ce8a0001801b7494cb10941b7494000194df6f941b749400019483b8942a3280
=Slice_insertion_sort_by_shifts#ef4cd556 e18bfc45 64 585b801b7488f578870001877d978210dd87000182000287cdcb017d9787000187000287f080861b748af5788a00018a7d978310dd8a00018300028acdcb017d978a00018a00028af08089000186bb3487000080
=Slice_join#2be6c29d aff00d68 64 0001801b7485cdd2840001801b74851b748410dd831b7401000101000183000183bb3484000080
=Slice_leading_run#b3e7630c 91e6aad4 4 1216800000010001801b7493976193000101bb34930001801b74800000800001011b7401976101000101bb3401000101000001
=Slice_leading_run#c3027c2f d59cf346 64 12168000007c00017f1b7486f578860001867d977f10dd8600017f000286cdcb017d9786000186a3b88600017fbb348600017b1b747f00007f00017b1b747df5787d00017a7d977b10dd7d00017b00027acdcb017d977a00017aa3b87d00017bbb347a00010100007b
=Slice_merge#83d6cbd8 3778cab7 512 585b80000284ecbf841c09831b74971fce9754c88354c88330fd01c5ef801b74820001801b74811b747f3f7e7d3f7e80171680585b7d000080
=Slice_merge#e1d440e9 8c6a5cc4 128 585b80000282ecbf821c09801b748b82dd8b00018b7d978710dd8b00018700028bcdcb017d978b00018b6fa28b00018b7d978610dd8b00018600028bcdcb017d978b00018bbc1c8b54c88054c88030fd01c5ef801b74860001851b748b10dd8b00018a7d978410dd8b00018400028acdcb017d978a00018a00028b3f7e8a3f7e85171680585b7a000080
=Slice_merge_pass#5dfe51ea f28704c7 256 585b801b7483821f82cb1082f5787f00017a7d977e10dd7f00017e00027acdcb017d977a00017a74797f0001820002821b7482585b7e000182000282d7108295b881000282585b79d71082585b7d95b8811b74890b3a890001877d978610dd89000186000287cdcb017d97870001876fa2890001887d978510dd89000185000288cdcb017d97880001887448890001877d978610dd89000186000287cdcb017d97870001876fa2890001887d978510dd89000185000288cdcb017d978800018867a98946ba812a7e81000101000281000181585b01000181000182bb3482000080
=Slice_merge_sort#a9d30466 21db7318 16 585b801b7487aa46870001867d978010dd87000180000286cdcb017d9786000186c3c787d710800001801b748c4e668b10dd8b0001867d978b10dd8b00018b000286cdcb017d978600018682518b0001867d978b10dd8b00018b000286cdcb017d978600018682518b0001867d978b10dd8b00018b000286cdcb017d978600018682518b0001877d978b10dd8b00018b000287cdcb017d978700018782518b0001877d978b10dd8b00018b000287cdcb017d978700018782518b0001877d978b10dd8b00018b000287cdcb017d978700018743af8b585b8200018b0001801b74830001811b748574218454c88569d9850001817d978410dd85000184000281cdcb017d97810001810002850001840001760002840001761b7487f0738600018400018495b881000080
=Slice_permute_in_place#4e0baace 51bf0d26 2 0001801b74962790961b7496e71696000080
=Slice_prefetch#13ad6529 00000000 67108864 000080
=Slice_prefetch#298c67a5 00000000 16777216 000080
=Slice_prefetch#3fb9ded8 00000000 4096 000080
=Slice_prefetch#930bac26 00000000 1048576 000080
=Slice_prefetch#b33a342c 00000000 8192 000080
=Slice_radix_pass#96159879 a5944176 16384 c5ef801b748f9a548f10dd800000010b6f80d71001997901000001ae1380bb3480ebf480000001c06d801b7490c549900001801b749001ce900001801b748fb1038f1b748f00018f83b88fcb1080cb106e00008000016e1b74841b74841b748400000170f684cb1084cb108454c8844cfb80bb348400006e
=Slice_radix_pass#b2ebd973 a5944176 16 c5ef801b749a9a549a10dd800000010b6f80d71001997901000001ae1380bb347debf480000001c06d801b749ac5499a0001801b749501ce950001801b749ab1039a1b749a00019a83b89acb1080cb107d00007f00017d1b74931b74931b749300000170f693cb1093cb109354c8934cfb7dbb349300007d
=Slice_radix_sort#0965f726 30efa95f 32 000180cb1092cb1092cb1092ba4992af4a92f0809200018010dd920001921b74800000012a3280000001
=Slice_sort_by_saved_keys#4becf41a a5c742ae 4 cb108000017e1b747f1b747c7bc77a00017a7d970110dd7a00010100027acdcb017d977a00017a00027a10dd010001017d970110dd01000101000201cdcb017d970100010100020100010110dd7a00017a7d970110dd7a00010100027acdcb7a7d970100017a00017a00027af0807abb347a00007eabc37e00000100017e1b74948fe594585b7e1b7494bb349430fd7e
=Slice_sort_values#ddcf7170 a8800b18 2 cb1080585b01e5a6801b74801216800001011030801b748883b387585b8710dd871b74806d17807d970147808093a28a1b748a1b748a10dd8a10dd8000027d00017dcb088af578890001887d978410dd89000184000288cdcb017d978800018800028900018992a38a674c7f00020100020100017f0001011b748000017d43af7f00018000010110dd80585b7d00017f1b7489345089ca7789af4a89000287585b86bb348900017f00018046ba800001800001010001011b7401585b011b7401df920110dd01000101ba8a01bb3401000101000101000080
=Slice_try_insertion_sort#5c19d767 b300ffff 16 44e7801b749bcb109b00019a1b749d54c89df0809c54c89a000001c5ef9abb349b000080
=Slice_try_insertion_sort#67c2da61 b300ffff 32 44e7801b749fcb109f0001981b749a54c89af0809954c898000001c5ef98bb349f000080
=Str_cut_text#ebe7c7d5 aa753baf 2048 abc3803e80801b7401cb10012e1601253e010002802acb801b7401cb10012e1601253e01000180000280f9e58000000100006e
=Str_first_bytes#5598a98b 86bbde58 128 ca77801b74803e80801b7401cb10012e1601253e01000280f08001000080
=Str_next_char#c6de41f8 e8b362df 8192 10dd8000006d1b74803f528075c26f1b7401cb10012e1601253e0100026f00006f2a3201
=Str_repeat#9d9cb531 f618b3a3 8192 cb108000007c10dd7f1b747f00007f9f7f0195b80100010110dd010001018611010001010001015716011b7401a0f401000101000101000001
=Str_replace#182016af a1954905 16384 10dd8010dd730001011b740110dd01000101000101bb3401abc30100010100010110dd010000010001011b7480abc3823e80801b7401cb10012e1601253e010002802acb801b7401cb10012e1601253e01000180000280bb3480000080
=Str_slice#beb2a7ea f2b4592c 32768 cb1080cb1080cb10803e80801b7401cb10012e1601253e010002803e80801b7401cb10012e1601253e01000280000080000001
=Str_with_commas#323e20a4 03ec5cc8 16384 0001801b7480cb1080cdcb80000101000280000180bb340100010110dd80000180000101cb1080f080010002800000011b7485cb1084cdcb84000101000284bb34848f698000018000010100018093a281e85b7fabc380000180000101000080
=Text_add_any_int#d4608b4b bc03e0ef 8192 49ce801375011b7480380e800b6f011b7401278901406101b39c011b7401bd3f0157bf0136e1011b7401278901e88f01c67301b39c01
=Text_add_int#b94fedba f617a545 32768 cb10801b7480271f7f585b7c000080
=Text_push_char#36f18d59 bf7107e5 1024 af20803f52809e7b76ff73761b7401ff7301609c01000101000076
=WordParts_list#fbe7c2b9 1abea02a 64 0001800001821b748210dd8010dd8010dd8010dd80253e80000280bb340110dd8200018054c880bb347c1b748210dd8210dd8210dd8210dd82253e82000282000101bb348200017cbb347f8644825a6480bb34809def0110dd0110dd0110dd01253e01000201000101bb3401000180abc37fbb340100017f00018010dd82000180000080
=add_cell#e222fd5b f94887c0 2048 00bd8046ba801886808251012a3201000001
=ascii_prefix_size#0c0b6378 aeaa3175 16777216 cb108030fd501b74801b747d10dd6e000150ee006e7fbb7d00017d1b7485cb108538b972e04085cad97d00017da8bc6f71fc6cae926f00017dbb34801b7489cb108838b97fe040885f7b8131057df5788000017dbc7f7e70270100010100010110dd8000017d00017f000080
=build_table#c4df3f67 59939b62 128 43af801b748010dd8010dd8000010110dd801b747d585b7e1b748510dd84585b8443af01bb3484585b801b748812e3883f7e8810dd80f43580bb34012a3201
=cells_for#2e12c130 18dfdc31 128 585b801b74811b7481000201c45381645201000281bc937f000080
=choose_index#ecc84296 f7564351 2097152 277280
=clean_up#08b53f19 4f99c18e 8192 2a3280
=clean_up#2a6f36f2 4f99c18e 8192 2a3280
=digits_to_ascii#dd655fda 268d4c75 8192 e8a1801b7486719c86000080
=eight_digits#3a62d901 e686137c 8192 0e9c80
=either#b5b41935 00000000 1048576 000080
=first_index_in_long#efe429f4 64989482 2048 f080801b7480bb34011b7401b11701000201000101bb3401bb34801b748ab1178a00028000010100018010dd80000080bb34011b740110dd0138b901e040015f7b01d5e601f57801000001319901
=four_digits_to_ascii#121f4ab4 35a24ced 16384 71f8801b7485719c84000080
=next_lead#27c4a160 08711906 64 e17b8000010110308010dd800002803bab0120c180000180e76b0199c701fc4701bb3401345001bb34013c8001000101000101cb1d010001801b7480a3b880e8650100020199c701fc4701bb3401345001bb34013c80010001010001017a02011b74804e7480000280137501000080
=plan_table#f67f095b 57e6c10a 128 98d48000000100000178a58000018058f580253e80000080000001
=quick_hash_native#52bdaf92 941ad7cc 4096 b3148065e501320d80ee00771b7477a47c0165e501bb34016d3f7765e577000177cb1080d2e87b65e57b00017b1b747fd5ee7f65e57f00017f55c50165e50100010100017f000180df6680cb1001c99c017c998065e5011cd380000080
=rest_is_utf#0082ef52 8ac8f84f 4194304 cb1080cb1080bc817abc817af2b77a00017a54c88054c8802e168000028000028044e7801b7483ae92811b748be8c18b000281bb34811b748b77a88b8e5281bb347410dd8168080100018100017800017f000176000080cb107acb1079bc8176bc8176f2b77600017654c87954c8792e167900027900027944e7791b747bae927a1b7482e8c18200027abb34791b748177a8818e5279bb347610dd796808010001790001770001770001730000790001751b747c1b747ccb1075cb107546ba7510dd7510dd7500017510dd7510dd75000175183775909d731b747300017346ba0193a201cb10011b740100010146ba0193a201cb100100010100010100010100017400016e0001751b747c000174bb347b000172000075
=u64_mul_high#98b4209f 942dc7f2 134217728 b97480
=up_to_four_digits#4bbf96c5 61969e46 16384 aa5280
@std/system
=Disk_read_at_door#f16cd179 f2a66fbb 131072 3e808000018000010110dd80cb1080cdcb80000001000080
=Disk_read_at_yielding_door#f16cd179 94ab10c6 8192 60d780000180000101000101000101000101cb108010dd80cb1080cb108010dd01585b01000101000080
=OpenFile_clean_up#f3d4b350 4f99c18e 8192 2a3280
=OpenFile_read#705c398d 2f3177ff 8192 abc3800001801b74801b748012e30110dd01bb3401000001000080000001
=OpenFile_read_exact#3d0fb64a 607635ce 131072 cb1080cb1080cb1080cb10801b7480abc30154c8010000010000013e808000018000010110dd8084d98010dd800000800000012a32010000012a3201000001
=OpenFile_read_once#8a5183dd c48d73f1 8192 cb1080cb1080d19e800000802a32012a32012a32010000012a3201
=Path_display#a522c24a 9053e837 16384 3e80802a3280000001
=Path_inside#06ca5a37 bf98ff24 2048 10dd803e808004ab80000001
=Path_is_valid#c8b64b09 5d204aa7 16384 2f4f80
=Stat_is_same_file#d640fd42 c6695464 4194304 10dd80fcdf80000001
=append_inside#fdd1c233 c09dc430 2048 cb1080f08080000280000180cb1080f08080000280000180000080
=goes_down_with_marks#ec4e130e 8d8e892b 2048 000280cb1001f08001000201c06d011b7401cb10012e1601253e01000201f0800100010110dd01000101000101000101000180000180000282000180abc380bb340100018010dd8000010100018000018010dd82000280000280abc3800002800002800000010001803a6080
=invalidate_if_empty#b66e551a e4ae339d 2048 10dd80000101000080
=invalidate_if_unsafe#aefc3825 24b25c08 2048 abc3803e8080000101000080
=is_plain_relative_path#c1f88d8b cd3362a5 2048 000280cb1001f08001000201c06d011b7401cb10012e1601253e01000201f0800100010110dd01000101000101000101000180000180000282000180abc380bb340100018010dd8000010100018000018010dd82000280000280000280abc380000001000080
=stays_inside_marks#dc5ce18d 9f56ef05 2048 abc3802a328000006e
@std/tasks
=Notify_wait_for_test#aadc616a fc5b5ce2 32 3e80800000011b7480345001cb1001dbd3015415011b7401064401dbd301e2c301000180585b800002800002803e8001000101585b80f23e805c250100028010dd80a3b88010dd80585b010002800002801b74803e80802a3201000080000278412e01585b78000178
=sleep#b1192157 b1f9e07f 262144 d07680000080000001000001000001000001
=yield_now#a3502bbf 2f671a1d 262144 1a7080
@std/unix
=FileInfo_stat_door#b313a812 05e0d87e 2048 3e808000018000010110dd80cb1080cb1080cb10801b7480cb10807d9780000001000001000001000080
@unicode/unicode
=cell_width#91701b51 f7ab4e2a 16384 3e808000008030fd01
=format_table#c05846e3 eee7b587 4 0001801b74920001921b7496d15a961b749644e796000184bb3496bb34920001801b74920001921b7496cb10961b74960001961216960001010001962b1f96f0809600010110dd96000196085f961b749610dd95000296a83b943e809675c296000196585b0100019642b996a83b94bb3496bb3492000080
=is_direction_mark#ef99df96 afe25815 8192 10dd8010dd80253e80000080
=is_printable_ascii#80df8249 4f99c18e 32768 2a3280
=shows_nothing#45b2cd27 49b0a584 8192 000180abc3803e8080000080000001
=trim_by_chars#d2c23e91 dbaf7729 1024 0001801b7480abc3803e80800001010000011b748010dd8000010154c880c93b0166a4801b748010dd8070f6803887806b4480bb34013e80801b7401cb10012e1601253e010002801b7480cb1001cb100100018000010100018000010110dd803e8080000101000080
