@
=routine_is_boundary_of_row#d3adf804 5eeb9c6b 2048 174f80b5b67ffcdf7c
@./src/cache
=Cache_make_room#7d40ae8c b30e7d82 1048576 0001801b7483a1618100017ff0807f000181000080
=Cache_remove#9daf7b9f e4d84156 1048576 0001801b7484f5788400017c00017f10dd80b2a97c00007f
=Cache_run#f6692bed 50a581d9 2097152 10dd800000011b7480f57880fc987e07c07e
@./src/caches
=Caches_residents#ba492448 cbb3154d 131072 cacd80
@./src/core_index
=CoreIndex_best_core#e47103b3 296a0bc2 1048576 7a948010dd803e800100010100010110dd8000018000017b00018010dd8000018082517b10dd7b3e800100010100010110dd7b00017b00010100017b10dd7b00017b000080000001
=CoreIndex_has_offer#40a306ad a83f4d53 4194304 3e80805c257b000080
=CoreIndex_note_load#7cb3282e 981ab2bb 131072 1b7480585b80585b01000080
=CoreIndex_offer#d1da6d91 981ab2bb 1048576 1b7480585b80585b01000080
=CoreIndex_offers_warm_core#9bf94f26 6ca149b8 4194304 10dd802a320159fd80abc380cdcb01000180000080
=CoreIndex_withdraw#36ed8b51 981ab2bb 1048576 1b7480585b80585b01000080
@./src/delays
=Delays_percentile#bc61d362 6a749d0c 64 d71080cb1080cb1080baff801b7401a0d001dbd301f11f8029ae018218800001011b7480629d7f1b747d629d7c629d76000180cb1096e40b962a32801b7496f08096000001
=delay_in#bb23bf90 2cffcc01 64 1b7480000001b77880cb10011b740100010100010100010110dd80cb10011b740100010100010100010110dd809f7f7595b87500010100017510dd809f7f0195b80100010110dd019f7f0195b801000101000101000101585b8010dd802ca480dbd301fc9880000001
@./src/event_log
=line#f3c69eed 478a67f8 1048576 00058007c279a7197a9c587d02607d000001
@./src/fast/batch
=Agenda_add#9d4a50bc 5d590d18 512 016980585b7b585b7fabc379988c780001740001790001803e8080abc37b93a27bcdcb7b000001000175000080000001
=Agenda_take_job#32d3e69a 2836c375 512 0001801b74813450817d978000028110dd7c10dd7c00007b00017a10dd8100017e0001801b7483000281000281cdcb017d9781000281000281bb348100018010dd8170f6801b748093a27ff0807d00017d10dd7f54c87ff0807f00010110dd7f10dd7f1b7479f0807400017800017900017f00007f000001bb347f000079
=Batch_advance#65bb6859 e130ae3c 256 10dd80000180abc379000179abc38093a280a80180000080b27979000001000001000075
=Batch_chunk_count#294feb57 cc51e421 256 cb1080cb1080cb1080baff801b7401a0d001dbd301000080
=Batch_perform#189d3192 b132792a 512 000380585b7b585b7f000080000001
=admit#0385961c fb1330fd 256 00018010dd8c00018010308c10dd8c00018c1b749c03039c1b7401186101cb109c1b749c18619ccb109ccb109c00019c000101585b0110dd9ccdcb9c00010110dd9cbb349c000001abc38c00018c000001000080
@./src/fast/cohorts
=Cohorts_new#031c9734 f48c70cf 4 12a580000101cb1080585b800001011b7401000201000101000201cdcb017d9701000201000101bb340100010110dd8043af801b748dba788d1b7492e0409100028d00018200028d0001011b7401e0400100010100018d000080000001
=Cohorts_new#7f7a69fd f48c70cf 8 12a580000101cb1080585b7f00017d1b7483000282000101000282cdcb017d978200028200017dbb348200017d10dd8043af801b748aba788a1b748ce0408a00028a00018300028a0001011b7401e0400100010100018a000080000001
=Cohorts_pack_for_Scheduler#493dc1c6 00000000 8192 000080
=Cohorts_pack_for_Scheduler#c574d37a 00000000 1024 000080
@./src/fast/cores
=Cores_new#5cb1aa71 0dd9dbe6 8 0001801b748d62838d30fd80
=Cores_new#edbad22c 0dd9dbe6 16 0001801b748a62838a30fd80
@./src/fast/machine
=Machine_admit#11e41f75 91e5620f 4096 0001801b74821030801b74901b74900000019a75900000012311908b9280ffa180000001000080
=Machine_admit#7c0e10f2 91e5620f 4096 0001801b74821030801b74901b74900000019a75900000012311908b9280ffa180000001000080
=Machine_admit#9696f0f4 91e5620f 4096 0001801b74821030801b74901b74900000019a75900000012311908b9280ffa180000001000080
=Machine_admit#a2931dd9 91e5620f 4096 0001801b74821030801b74901b74900000019a75900000012311908b9280ffa180000001000080
=Machine_admit#ba23b7ba 91e5620f 1024 0001801b74821030801b74901b74900000019a75900000012311908b9280ffa180000001000080
=Machine_admit#c0d8b011 91e5620f 1024 0001801b74821030801b74901b74900000019a75900000012311908b9280ffa180000001000080
=Machine_into_outcome#5f7c7505 7048136d 8 0001801b74892790891b7490eddc907c0e89ba3680
=Machine_into_outcome#8a85dc12 7048136d 4 0001801b748d27908d1b7491eddc907c0e8dba3680
=Machine_into_outcome#9e9bbe76 7048136d 4 0001801b748d27908d1b7491eddc907c0e8dba3680
=Machine_into_outcome#fededa67 7048136d 8 0001801b74892790891b7490eddc907c0e89ba3680
=Machine_serve#15fa787f ceb3eaa2 1024 0001801b74902c79901b749400029000018d1b748ee8de8eaec08c1b74920001921b749c1b749c72518f00019ca37b9c00018cbb349cbb3492a25f8c1b74960001961b749c1b749c70309b000196bb349c0001961b749c9c969cbb349643af8c00018d37a3940001019f7494a3b890519c90bb34908b14933e8093aec08d1b74930001931b749d1b749d72519100019da37b9d00018dbb349dbb3493cea98d585b6a10308d1b7497345097bb34970001971b749d1b749dc9d09c000197bb349d0001971b749d9c969dbb3497585b8d585b8d8251931e3591585b6a1030911b749b34509bbb349a00019b1b74a11b74a0c9d0a000019bbb34a000019b1b74a09c96a0bb349a585b91585b91000291abc391aec0911b74970001961b74a01b74a07251930001a0a37ba0000191bb34a0bb3496cea991585b711030911b749b34509abb349a00019a1b74a11b74a0c9d0a000019abb34a000019a1b74a19c96a0bb349a585b91585b9100019300018c1b7496345096bb34960001961b749c1b749cc9d09b000196bb349cbb3496d54c8c000193000193000080
=Machine_serve#3a3db8ff 73e7f00b 4096 0001801b74902c79901b749500029000018c1b748ee8de8de3338b1b748d00018b1b74951b749572518d000195a37b9500018bbb3495bb348ba25f8b1b748d00018b1b74921b749170309100018bbb349100018b1b74929c9691bb348b43af8b00018c37a3950001019f7495a3b890519c90bb34908b14953e8095e3338f1b749100018f1b749a1b7499725192000199a37b9900018fbb3499bb348fcea98f585b8b10308f1b749134508fbb340100018f1b74951b7495c9d09400018fbb349500018f1b74959c9695bb348f585b8f585b8f8251941e3593585b8d1030921b7494345092bb34010001921b74981b7498c9d098000192bb34980001921b74999c9698bb3492585b92585b93000292abc392e333921b74940001921b749c1b749c72519200019ba37b9c000192bb349cbb3492cea992585b8c1030911b7493345091bb34010001911b74981b7497c9d097000191bb34970001911b74989c9697bb3491585b91585b9200019400018b1b748d34508bbb340100018b1b74921b7491c9d09100018bbb3491bb348bd54c8b000195000195000080
=Machine_serve#527f8618 73e7f00b 4096 0001801b74902c79901b74970002930001921b7492e8de92e3338d1b749000018f1b74991b749972518f000199a37b9900018dbb3499bb348fa25f8d1b74910001911b74971b7497703096000191bb34970001911b74979c9697bb349143af8d00019237a3970001019f7497a3b890519c90bb34908b14963e8096e333901b74930001921b749c1b749c72519300019ca37b9c000190bb349cbb3492cea990585b751030901b7495345094bb34930001941b749b1b749ac9d09a000194bb349a0001941b749b9c969abb3494585b90585b908251961e3594585b811030941b7498345098bb34970001981b749e1b749ec9d09d000198bb349e0001981b749e9c969ebb3498585b94585b94000295abc395e333941b74970001961b74a01b74a07251960001a0a37ba0000194bb34a0bb3496cea994585b881030941b7499345098bb34970001981b749e1b749ec9d09e000198bb349e0001981b749e9c969ebb3498585b94585b9400019600018d1b7491345091bb34900001911b74971b7497c9d096000191bb3497bb3491d54c8d000196000196000080
=Machine_serve#6db84a1c ceb3eaa2 1024 0001801b74902c79901b749400029000018c1b748ee8de8eaec08c1b74920001921b749c1b749c72519000019ca37b9c00018cbb349cbb3492a25f8c1b74960001961b749c1b749c70309b000196bb349c0001961b749c9c969cbb349643af8c00018c37a3940001019f7494a3b890519c90bb34908b14933e8093aec08d1b74940001931b749d1b749d72519100019da37b9d00018dbb349dbb3493cea98d585b0110308d1b7497345097bb34970001971b749e1b749dc9d09d000197bb349d0001971b749e9c969dbb3497585b8d585b8d8251931e3501585b011030011b7401345001bb34010001011b74011b7401c9d001000101bb34010001011b74019c9601bb3401585b01585b01000293abc393aec0921b74990001981b74a21b74a27251960001a2a37ba2000192bb34a2bb3498cea992585b011030921b749c34509cbb349c00019c1b74a11b74a1c9d0a000019bbb34a000019b1b74a19c96a1bb349c585b92585b9200019200018c1b7496345096bb34960001961b749c1b749cc9d09b000196bb349cbb3496d54c8c000193000193000080
=Machine_serve#998a7f6f 73e7f00b 4096 0001801b74902c79901b749500029000018c1b748de8de8de3338b1b748d00018b1b74951b749572518d000195a37b9500018bbb3495bb348ba25f8b1b748d00018b1b74911b749170309000018bbb349100018b1b74919c9691bb348b43af8b00018c37a3950001019f7495a3b890519c90bb34908b14943e8094e3338f1b749100018f1b74991b7499725191000199a37b9900018fbb3499bb348fcea98f585b8a10308e1b749034508ebb340100018e1b74951b7494c9d09400018ebb349400018e1b74959c9694bb348e585b8e585b8f8251941e3501585b011030011b7401345001bb34010001011b74011b7401c9d001000101bb34010001011b74019c9601bb3401585b01585b01000294abc394e333941b74960001941b749c1b749c72519500019ca37b9c000194bb349cbb3494cea994585b8f1030931b7495345093bb34010001931b74991b7499c9d098000193bb34990001931b749a9c9699bb3494585b94585b9400019400018b1b748d34508bbb340100018b1b74911b7491c9d09000018bbb3491bb348bd54c8b000194000194000080
=Machine_serve#d50cc37e 73e7f00b 4096 0001801b74902c79901b749700029300018e1b7490e8de8fe3338c1b749000018e1b74981b749872518e000198a37b9800018cbb3498bb348ea25f8c1b74910001901b74971b7496703096000190bb34960001901b74979c9696bb349043af8c00018e37a3970001019f7497a3b890519c90bb34908b14963e8096e333921b74950001941b749e1b749e72519400019ea37b9e000192bb349ebb3494cea992585b761030921b7497345096bb34950001961b749c1b749cc9d09b000196bb349c0001961b749c9c969cbb3496585b92585b928251961e3501585b011030011b7401345001bb34010001011b74011b7401c9d001000101bb34010001011b74019c9601bb3401585b01585b01000296abc396e333951b74980001971b74a01b74a07251970001a0a37ba0000196bb34a0bb3497cea995585b8b1030951b749a345099bb34990001991b749f1b749fc9d09f000199bb349f0001991b749f9c969fbb3499585b96585b9600019600018c1b7491345090bb34900001901b74971b7496c9d096000190bb3496bb3490d54c8c000196000196000080
=Machine_tidy#2f419bca 7bfd0a25 4096 000180abc3907a71902163901b74900001011b7490629d8f1b748b629d8b629d0115d6900001010001900000012a3280
=Machine_tidy#4bc0d771 7bfd0a25 4096 000180abc3907a71902163901b74900001011b7490629d8d1b748e629d8e629d8a15d6900001010001900000012a3280
=Machine_tidy#65ee1378 7bfd0a25 1024 000180abc3907a71902163901b74900001011b7490629d8c1b748f629d8f629d0115d6900001010001900000012a3280
=Machine_tidy#7b556e20 7bfd0a25 4096 000180abc3907a71902163901b74900001011b7490629d8d1b748e629d8e629d0115d6900001010001900000012a3280
=Machine_tidy#96768d70 7bfd0a25 1024 000180abc3907a71902163901b74900001011b7490629d901b7401629d01629d0115d6900001010001900000012a3280
=Machine_tidy#fa670c50 7bfd0a25 4096 000180abc3907a71902163901b74900001011b7490629d8f1b748b629d8b629d0115d6900001010001900000012a3280
@./src/fast/plan
=Plan_of#c2ebd5da 2ab4793a 32 0001801b748a77918a1b74801b747f00007b1b747f00000100017f1b748ba4de8b1b747f00017f1b748b1b748b000101bb348b00017f00027f00000100017f1b748a00018a1b748feddc8fbb348a10dd7f000101cb107f585b7b00017f1b7487000287000101000287cdcb017d9787000287000182bb348700017f10dd7f6fd17f000001909d7fcb107f00017f00010110dd7fc93b7f00010110dd7f001d7f1b748b7d708b00017f1b748afc728a1b748ffe698e4e1d8a00007f000001000001
@./src/fast/queues
=Queues_count_before#9c048ff3 c74ffb27 32768 c93b801b748cd0788c00007a31298cbb348c190d7cbb348c000080
=Queues_leave_block#69e025a7 13bd0e47 65536 8f7a80c93b7c1b748c90988c67f77c10dd7c00016c00007c07407fa4b77f000001
=Queues_pack#839247ef 7a14f47f 8192 f2708000017fae577dc93b80a3b88340e083000074af298318be8300007fb176821b7492462792bc7c827cda8200000100007d
=first_cursors#5ffbc9fd db1aede0 128 0001801b7490bc9390000080
@./src/fast/round_robin
=RoundRobin_pack_for_Scheduler#aa3e1e23 dc4e85bb 8192 87de80
@./src/fast/run
=Run_admit#3215ac03 5ff41b73 16384 000780abc37b00017b000001abc37c00017c000001abc378000178000001abc37b00017b000001abc37c00017c000001abc378000178000080000001000001
@./src/fast/scheduler
=Scheduler_continue_cohort#2031ba60 cdb1ddb0 16777216 af208042607ebb347e190d6e98b97e44bb6ef13e6e00000100017ec93b7e1b748034417e00017e000080
=Scheduler_continue_cohort#38e538ea cdb1ddb0 1048576 af208042607ebb347e190d6e98b97e44bb6ef13e6e00000100017ec93b7e1b748334418200017e000080
=Scheduler_continue_cohort#8ab0c8e8 6fa4ca49 16777216 ea0780594e7a000080
=Scheduler_enqueue#54c62996 a74f8127 16777216 ebf88010dd7010dd670000017e3467918c6700000144b8706ce8702a3280
=Scheduler_enqueue#621d42d2 5b979e00 1048576 ae3e8010dd7010dd640000017e3464918c6400000144b8706ce8706ad0801b74850001841b748f28418f00018fbb348fbb3484c93b801b7485e040843b9d80
=Scheduler_enqueue#fc9e47f4 5b979e00 16777216 ae3e8010dd7010dd5e0000017e345e918c5e00000144b8706ce8706ad0801b74820001801b748c28418c00018cbb348cbb3480c93b801b7482e040803b9d80
=Scheduler_go_straight_on#07cf9010 2c9671f3 16777216 1b7480c93b7b1b747d34417b00017b1b747de0407b10dd7baf207a000180c93b7a1b747c34417ac93b7a1b747ce0407a84817a000080
=Scheduler_go_straight_on#20743b49 2c9671f3 1048576 1b7480c93b7b1b747f34417f00017b1b747fe0407f10dd7baf207a000180c93b7a1b747e34417ec93b7a1b747ee0407e84817a000080
=Scheduler_go_straight_on#ece215b9 93c5c017 16777216 cad980d2607ccad97b1b747bb1767b00016900017f000080
=Scheduler_pack#851b9dec 4f99c18e 1024 2a3280
=Scheduler_pack#d8354e8a 4f99c18e 8192 2a3280
=Scheduler_pack#e3c8b5d9 4f99c18e 8192 2a3280
=Scheduler_start_cohort#896cb847 ffe25d11 16777216 1216801b74799e0e592e2f79585b69143279000179cad980000179e9687f585b7014327f00017f4bd580cbdb7910dd6910dd600000017e3460918c6000000144b8696ce869cad979000174e96879585b6914327900017900017f10dd80d3dc80000179000080
=Scheduler_start_cohort#c005fefb 6cb6dcb8 8388608 585b801b74823441800001801b7482e0408010dd8000017c4c417f1b7476c93b761b7478ca85760001761b7478e04076a3b87600017581eb721b7474000172a3b87afc937a0001790001771b747a000174440c7abb34721b7472000170000170c93b721b7474ca85720001721b7474e04072a3b8724039661b7468000166a3b8701cff70000170fca1011b7470000101440c70bb3466000166a3b872706c7000017210dd7f00017f1b7481ca857f00017f1b7481e0407f10dd7faf207fcb107c00497c1b747e00017c1b74881b748838b980e04088bb347c00017c585b011b7401000101a3b801449301c93b011b7401e04001000101440c01bb3401000101c93b7c1b747ee0407c00017c1b747eca857c00017c1b747ee0407c253e7c1b747e4de37c00017cc93b7f1b7481ca857f125d7f1b748134417f00017f1b7481e0407fa04e7f1b7481e0407ff4227f1b7481bb897f65287f81eb011b7401000101a3b801e9f501000101440c01bb34014f3f0100017f2afd7f10dd806c097f1b748100017f1b748b28418b00018bbb348bbb347fe4087f1b74814de37f00017f1b748134417ff3d37f1b7481e0407ff03d7f5432711b74735725713eb87129947fbb347f190d6f98b97f44bb6ff13e6f00000100017f00017c000080
=Scheduler_start_cohort#dcc576de c9a44954 524288 585b801b74853441840001801b7485e0408410dd8000017c4c417f1b746cc93b6c1b7470ca857000016c1b7470e04070a3b86c00016881eb6b1b747000016fa3b877fc93770001670001771b747700016f440c77bb346f1b746b00016700016ac93b6b1b7470ca856f00016b1b7470e0406fa3b86b4039581b745d00015ca3b8661cff65000165fca1011b7465000101440c65bb345c000158a3b86b706c6700016b10dd7f00017f1b7484ca858300017f1b7484e0408310dd7faf207fcb107d00497d1b74810001811b748d1b748d38b987e0408dbb348100017d585b011b7401000101a3b801449301c93b011b7401e04001000101440c01bb3401000101c93b7d1b7481e0408100017d1b7481ca858100017d1b7481e04081253e7d1b74814de38100017dc93b7f1b7484ca8583125d7f1b748434418300017f1b7484e04083a04e7f1b7484e04083f4227f1b7484f661834d0b80a3b883304680bb3483f49c7f81eb011b7401000101a3b801e9f501000101440c01bb34014f3f0100017f2afd7f10dd806c097f1b74840001831b748f28418f00018fbb348fbb3483e4087f1b74844de38300017f1b7484344183f3d37f1b7484e04083f03d7f5432711b74735725713eb87129947fbb347f190d6f98b97f44bb6ef13e6e00000100017f00017c000080
=Scheduler_take_ended#52da8294 88665a41 2097152 cad980000170e96880585b70143280000180000080
=Scheduler_take_ended#c0a409a3 88665a41 2097152 cad980000170e96880585b70143280000180000080
=Scheduler_take_ended#fc57ead3 88665a41 262144 cad980000170e96880585b70143280000180000080
@./src/fast/stage_set
=StageSet_new#8a1ce339 00000000 8388608 000080
=StageSet_new#c488b832 00000000 524288 000080
@./src/free_cores
=CoreStack_is_empty_for_FreeCores#6a05b493 8af4d7c1 4194304 fcdf80
=CoreStack_note_load_for_FreeCores#9825a9f7 00000000 1048576 000080
=CoreStack_release_for_FreeCores#5972a126 00000000 1048576 000080
=FreeCores_assign_cohort#37c32f47 dbd0f312 2097152 825180585b7e00017e10dd8000007e00007e
=FreeCores_assign_cohort#8fcdb3c1 fefb9c43 2097152 0add801b747ef0807e00010100017e00017e10dd8000007e00007e
=FreeCores_note_load#94e06a03 4f99c18e 131072 2a3280
=FreeCores_note_load#d2e7fa03 4f99c18e 1048576 2a3280
=FreeCores_release#8baf5d1e 4f99c18e 1048576 2a3280
=FreeCores_release#fe71afb9 4f99c18e 1048576 2a3280
=GatheringCores_is_empty_for_FreeCores#c6b26063 c5ba8f37 2097152 9daa80
=GatheringCores_note_load_for_FreeCores#e1af8ade 4f99c18e 131072 2a3280
=GatheringCores_release_for_FreeCores#c74ac388 4f99c18e 1048576 2a3280
@./src/holder_rankings
=HolderRankings_best#5da39315 3c3980c7 4194304 ce7f80
=HolderRankings_longest_free#a37dc832 4f99c18e 1048576 2a3280
@./src/holder_table
=HolderTable_best#47924ebd 2e159d55 1048576 2bbc80a3b88311fb8110dd7e3e807e00017c00017d10dd80000101000180000180440c81000080
=HolderTable_has_offer#483cf980 f0e05795 4194304 22f780
=HolderTable_longest_free#a11fb916 9c11d3f3 131072 0001801b748610dd8610dd853e807f00017d00017e10dd86000185000182000186bb3486000080
=HolderTable_offer#6558e28a 9dbb9cc5 1048576 76ef80779b804e8501a2ac8010dd7f3e807f00016300017f10dd7c00010100017c00017c000080
=HolderTable_offers#21934ec0 ccd1c6cf 4194304 5dbc80a3b8807b4c7c00007a440c7b000080
=HolderTable_refresh#64c3642c 63aff533 131072 0001801b7484c64183585b801b7484c64183000080
=HolderTable_withdraw#e756c5eb 012e50fd 1048576 76ef80779b014e8580a2ac8000018000010110dd8010dd80585b7d000080
=oldest_in#7d7a0d2b c77fbed9 262144 feab801b748688b08610dd8010dd7f3e807f00017c00017e10dd7d00010100017d00017d000180bb3486000080
=set_lines#0725bb57 bd86ad3d 1048576 d0788034506d725d6d00016dd6c380779b7e4e857e000080
@./src/kernel
=Kernel_admit#15627df3 f6fc89d2 524288 5aaf80af2080cc1280b78280000001000001
=Kernel_choose_gathered_stage#4b2515d0 4d6e1234 1048576 abc3803e80010001010001010002800001011b74013e8001000201585b0100010110dd0110dd011b7401000101bb340100010100018000018010dd8010dd80000001abc38000007f2a327d000001
=Kernel_choose_stage#b38a2f21 d6cb3f51 2097152 10dd8000017e1b74873e808600027c585b7c00018610dd8610dd7c1b747000017cbb348610dd7e00007c00007babc37e3e806500010100016500027e0001011b74013e8001000201585b0100010110dd0110dd011b7401000101bb340100010100017e00017e10dd7e10dd7e0001658d267e00017d00007d00007b000001
=Kernel_cohort_queue#f86fae20 a6cece4b 8388608 93a280b78280000001
=Kernel_core_count#bac8753a 00000000 2097152 000080
=Kernel_current_task#484fc2a8 8459d918 2097152 1d2d80
=Kernel_find_overdue#cb4244b6 807a70c5 2097152 0001801b748aabc38a75c28410dd641b7401000164000164fb2684000184bb348aed7e803e8080000180000101000180000101000080
=Kernel_find_warm_or_ripe#79d5fdb8 c21cfccd 1048576 0001801b748b3e808babc3841b748075c28400017e1b748410dd8200018210308210dd811b748000017e000181000184000184bb348b10dd8000017e00017e10dd80017f7e3e807e00017e00010100017e00010100017e00017e000080
=Kernel_finish_task#63a7a5d0 626f3e04 2097152 abc380fd0980988c7f93d6801f71801b748000017f00017b10dd80909d7faf207fcc127fcdcb7f000001000001fcdf80000001000001
=Kernel_full_cohort_size#448b54f5 6780bbd5 2097152 00048000007dcb107dcb107dcb107dbaff7d1b7401a0d001dbd301a2197d00007d000001
=Kernel_hand_over#67ba3a2d 2d3977d7 2097152 b983809ad480988c79000080000001
=Kernel_hand_over_term#67ba3a2d 2f671a1d 1048576 1a7080
=Kernel_has_overdue_task#182934f9 a81dc231 8388608 1216808c2580000001
=Kernel_is_locked#a9272233 1468a595 8388608 2b2380
=Kernel_is_ready#43948f4f 64915165 67108864 1216809daa79000080
=Kernel_new#ecd43f7c 045b5a53 16 0001801b748a00028a000101bb348a000180b68480
=Kernel_next_in_sweep#b5d18918 2ea46bac 1048576 0001801b74893e808810dd8029df805a4680bb348000018810dd8810dd801b747d00017fbb3488000080
=Kernel_oldest_stamp#4e392fdd 2362d3e3 33554432 d21e80
=Kernel_running#7b23bbb1 cbb3154d 8388608 cacd80
=Kernel_start_cohort#aeb22781 a4d62c5c 2097152 10dd8000007c82517f2a327e00007d
=Kernel_start_cohort_term#aeb22781 2f671a1d 2097152 1a7080
=Kernel_start_gathered_cohort#aeec683b f3f4d4a8 2097152 10dd8000007babc37fa1127e00007c
=Kernel_time_to_ripen#72a465df ea386882 4194304 d15a8000006d9e6580000101b85980
@./src/queues
=Queues_front#3c803d4f 00000000 33554432 000080
=Queues_length#a481b593 cbb3154d 268435456 cacd80
=Queues_move#04e21232 8f7e1bd5 2097152 0001801b7482102181af2081233681000001000080
=Queues_pop#16327973 0112ad9f 4194304 18af80
=Queues_push#54806616 d151588e 4194304 95a98000017f40397c93a2806f9480000001
=Queues_stamp#366af573 d46542e1 33554432 321180
@./src/ranking
=Ranking_best#dde96019 45e3ff50 8388608 1b748010dd01000001000080
=is_better#c1d45705 5c00bc02 2097152 1b748010dd801b748010dd7f7d976b00017f000180000180000080
@./src/service
=Nanos_where#8dd57b17 afdcce09 4194304 b78280
=Service_ideal_rate#4eeb1504 651ceef1 4 0001801b748a27898a1b748f583b8fbb348a0001801b748b3f7e8bcfc7801b748b00028b9d6982bb348b5b1680
=earlier#6976fef1 6af0609b 8388608 10dd8010dd80a2197e10dd7d00017d00016d00007d
@./src/service_file
=Draft_add#08e8302d 1011596d 256 000280abc374000174000001000280abc374000174000001000280abc37e00017e00000100027eabc37e00017e0001800001801b748004ba0112168004ba01000080000001000001
=Draft_add_path#717f0a1e f30e9cfc 128 abc380abc38004ba01abc380abc37d00017d0000010001801b7485abc3850001854ee30110dd85bb348500010100018010dd80abc3801b7401585b015c250100020104ba0110dd8004ba012a3280000001000001
=Draft_add_stage#c9a2e089 92511700 128 10dd8010dd80abc380abc38004ba01abc380cb1080cb1080cb1080baff801b7401a0d001dbd301abc380abc380abc373000173000001abc380abc301cdcb0100000100018019cf80000001000001000001000001
=Line_take_amount#e61960b8 ed341dcb 512 abc380abc38000008000000104ba01
=Line_take_flag#b50dfa4f a34c95a5 256 0001801b7480000276000176bb340100018010dd80000076000080
=Line_take_positive#3ef40a66 625dd778 256 abc3803e808000018000010110dd8000008004ba01000001
=parse#41caa10b 82b9e785 4 ba8a801b748cabc38cbb348000018c3e808cabc38cabc38c00018cbb348c000101000101f9e50110dd8010dd8010dd802a3201b279802a32012a3201
=read_amount#dbdd97a4 2ee696f0 512 10dd801b748057ce8000010100028046ba8034508057ce80000101000280c6417fbb347d000101edef80000001abc380abc3809f7f8095b88000010110dd8000008004ba01000001
=split_line#5c51f2d6 8ddd356d 256 b232801b7485abc384bb348100018310dd84abc38104ba01585b81000183bb3484000080
=unit_size#a4874c87 0392ed32 512 10dd8010dd8000027e00007a10dd8000027e00007e10dd7e00020100000110dd7e00027e00007b10dd7c00027c00007c10dd0100020100000110dd01000201000001000001
@./src/simulation
=Machine_admit_requests#1341975c a0ca7dea 524288 000180cb10801b748010dd8065757b000080
=Machine_admit_requests#37f4943a d85d923a 1048576 000180cb10811b748110dd81dead7c000080
=Machine_admit_requests#b51c6f89 d85d923a 1048576 000180cb10801b748010dd80dead79000080
=Machine_advance_to#161f5036 00000000 2097152 000080
=Machine_advance_to#e8d02df7 00000000 1048576 000080
=Machine_finish_tasks#6a8a5e13 47442a1a 1048576 0001801b748200018200016510dd8200018200016510dd8210dd82abc37f3e807f2cdf7c21637c1b747c0001011b747c629d7c1b7401629d01629d0115d67c00010100017c000001abc37f43af7fabc301585b0100017f000001000001000080
=Machine_finish_tasks#78c8f873 94e61311 524288 0001801b748200018200015d10dd8200018200015d10dd8210dd82abc3803e80802cdf7b21637b1b747b0001011b747b629d7b1b7401629d01629d0115d67b00010100017b000001fd098043af7cabc37f585b7f000180000001000001000080
=Machine_finish_tasks#c239a199 47442a1a 1048576 0001801b748200018200016810dd8200018200016810dd8210dd82abc3803e80802cdf792163791b74790001011b7479629d791b7465629d65629d0115d679000101000179000001abc38043af7fabc37d585b7d000180000001000001000080
=Machine_next_event_time#067ba4b1 86e70537 2097152 cb10801b74800001800001691b748000018000015e10dd8000018000015e10dd8000018000015e30fd80
=Machine_next_event_time#8dc5fd88 86e70537 1048576 cb10801b74800001800001711b748000018000016310dd8000018000016310dd8000018000016330fd80
=Machine_start_cohorts#30a68d1e ae04e442 524288 0001803e8081000080abc37c00017c00016810dd7c5d487c3a137c1b7478585b5d00017c000001000068
=Machine_start_cohorts#75b9cfb0 ee93686b 1048576 0001803e808100007eabc38000017f00017e10dd80874e7f3a137f1b7474585b6700017f00000100007e
=Machine_start_cohorts#b05f8ed3 ee93686b 1048576 0001803e8082000001abc38200017f00018010dd82874e7f3a137f1b7469585b6900017f000001000080
=Machine_start_task#29ac683f 5a75394f 1048576 9cf080585b7fd540803e808000018000010100018000010110dd80000080000001
=Machine_start_task#6035d780 5a75394f 1048576 9cf080585b7ad540803e808000018000010100018000010110dd80000080000001
=Machine_start_task#fc7c52b9 eae5f356 524288 9cf080585b7af25b803e808000018000010100018000010110dd80000080000001
=is_sooner#4efa6489 6644bc24 16777216 1b748010dd7e7d976e00017e000080
=run_with#2ce994d9 b96f86b7 8 585b80abc3a38251a38251a30001a30000010000011b74802a32012a3280
=run_with#2d5cce5d b96f86b7 1 585b80abc3a78251a78251a70001a70000010000011b74802a32012a3280
=run_with#a0b27764 b96f86b7 8 585b80abc3a38251a38251a30001a30000010000011b74802a32012a3280
@./src/sweep
=Sweep_distance_to#156a4f30 b9cd1220 1048576 000280cb107e42c97ce64e7dcb107e42c97b00007d
=Sweep_move_to#55ac956d f8010018 2097152 a3b8807d977f000080
@./src/traffic
=Source_draw#521cdba0 5b378e40 64 1030801b749c64559cbb349c000001000080
=Source_new#b5d12599 c4fa9994 16 0001801b748927898990aa80
=generate#18becb35 646ac64d 16 585b801b749e70f69ed7a69e03039e1b7401186101cb109e1b749e18619ecb109ecb109e00019e000101585b0110dd9ecdcb9e00010110dd9e00019e00010110dd9ebb349e00010100000100000100018010dd80000080000001
@random/random
=Rng_float#71634827 d217d169 4194304 88b580
=Rng_next#03f6e91c d55b39b0 4194304 04ae80
=Rng_weighted#e0f99d04 016af3bd 2097152 0001801b74891b7489bb3489bb34891b7480458b80000280e7bd801b74861b748654c886000080bb34860001011b740154c801000101000101000001000001
@std/cli
=Row_entry#54037e07 b00bc958 64 3e80802a327b585b7f1b7482bb34803e807f00017f00010100027f585b7f00007f
@std/cli_syntax
=scope_of#5d7ef603 deac5313 16 000180cb108010dd80cb10011b740110dd010001010002800001801b748610dd850002850001851b7487bb348610dd85000101000185bb34851b7480bb3401000080
@std/hint
=no_inline#bdc64ade 00000000 2097152 000080
@std/parallel
=Progress__assign#040bfe0b e51b707c 512 abc3800002807d978070db78253e80f391800002800002801b7474abc3781b5f78000278585b75000078cb108010dd75abc380000080000001ed0375b78275000001
=Worker__run_jobs#20e9be5d 845ca2f8 32 585b80abc3878078870001800001871b7489abc387c64187000180cacf8700007f585b8700007c000001
@std/prelude
=Bytes_find#318fd9d7 304e1fde 2048 1b74801b747f10dd7c00016fee007c7fbb7d00017f1b748710dd8738b97de04087cad97f00017ea8bc7b71fc74ae927b00017fbb34801b748810dd8838b97be040885f7b8031057bf5787f00017bbc7f7e702701000101000101000080
=Bytes_find_in#3f42f744 dd8dc734 16 1b74801b748010dd80000101ee00807fbb010001801b7488b75d88000188000101cfde8838b901e04088cad980000180a8bc0171fc01ae9201000180bb34011b7401b75d01000101000101cfde0138b901e040015f7b01310501f57801000101bc7f01702701000101000101000080
=Bytes_int_by_words#b349f68d 1361bb06 64 303e80cb100186c80100010161ab0110dd011b7401503f0100010161ab0110dd0100010100010110dd0181c201000101000101503f0100010161ab0110dd0100010100010110dd010b600100010100010110dd01000101000001cb1080cb1080000280e6818000010161ab8010dd80000180000001cb100133ef011b74011b740100010159400110dd01c93b01000180cb1080909d80c93b8000010110dd8000018000010110dd80e76b80000080000001000001000001
=Bytes_quick_int#93b3fae6 a5684235 512 10dd801b7480000001cb108033ef7f1b747f1b747f00010159407f10dd7f3f527f2a327b
=Bytes_span#d5b3fbc9 3cd1e861 256 1b74801b748010dd7f000101ee007f7fbb7d0001801b7488b75d88000188000101cfde8838b986e04088cad98000017aa8bc8071fc7cae9280000180bb34011b7401b75d01000101000101cfde0138b901e040015f7b01310501f57801000101bc7f0170270100010100010110dd8000018000017a10dd80662b800000802a3201
=Char_is_space#fad1b8a0 157a1e6f 8192 1b7480cb1080cb1080253e8000008010dd0110dd0110dd01cb1001cb100110dd0110dd0110dd0110dd01253e01000001
=Deque_empty_slot#08557c06 be6f706e 512 93a280f0807c00017f10dd80000001000080
=Deque_full_slot#0c7487e2 be6f706e 512 93a280f0807c00017f10dd80000001000080
=Deque_pop_front#403c9205 cf6cf3a7 512 10dd800000012aa680
=Deque_push_back#51668747 3afcee39 512 10dd80585b72abc38000000187af80
=F64_ln#2d33bf46 05b154ce 2097152 18e9801b74013f8a01dbd301cd7001fc450154c8010b6f01000101fdef80
=F64_to_fixed#9ca593c3 754676ba 512 918c802631802a32011423801b747fe1ba01e8447f000080
=Heap_pop_value#9dbccdcc 0ab6dd31 1048576 1b7480f0808000010110dd8010dd80000066000180f4b384e4d784f4b380bc93780001801b74800cfd80000179000080000001
=Heap_pop_value#d5a59c3e 0ab6dd31 1048576 1b7480f0808000010110dd8010dd80000069000180f4b384e4d783f4b380bc937b0001801b74810cfd8100017b000080000001
=Heap_push_value#5d083cac e0d95fd5 1048576 f080801b74810cfd8100017e000080
=Heap_push_value#a07f6793 e0d95fd5 1048576 f080801b74810cfd8000017b000080
=Heap_replace_first#3e1a3ede 24baf5a5 262144 000180f4b382f4b381e4d780bc937e3e808100018000017d00017f000080
=Heap_replace_first#ded8efb0 24baf5a5 524288 000180f4b384f4b384e4d784bc93793e808400018400017d00017f000080
=Map_all#3083431a 3cf6e3e1 512 0001801b74821b7482bb348100007f00007b
=Map_find#7f8be516 8c3a0502 128 1b748000017c1b7480000280000101bb348000017c00007c78a57f10dd7f585b7f43af0100017fabc301585b0143af0178a501abc30100010100010100000124e77fd26001c93b01000101a3b87f00017100017f00047f00000100007f825171000101000171000071000001
=Map_find#87160e34 eb2b450b 512 1b74800001801b748110dd81000180bb347e00017500008078a50110dd01585b0143af01000101abc301585b0143af0178a501abc30100010100010100000124e701cad901c93b01000101a3b801000101000101000401000001000001825101000101000101000001000001
=Map_find#af745c27 8c3a0502 1024 1b74800001801b748100027c000177bb347c00018000008078a50110dd01585b0143af01000101abc301585b0143af0178a501abc30100010100010100000124e701d26001c93b01000101a3b801000101000101000401000001000001825101000101000101000001000001
=Map_find#b965e8a3 8c3a0502 1024 1b74800001791b747d00027d000176bb347c00017700007978a58010dd80585b8043af01000180abc301585b0143af0178a501abc30100010100010100000124e780d2607fc93b7f000101a3b87c00016f00017c00048000007f00007c82516f00010100016f00006f000001
=Map_keys#9b924882 320fb825 256 0001801b7480bb3401000080
=Map_set#6c84a518 ab9f33e2 128 cb10802a32011b748000017c1b7480000280000101bb348000017c10dd7c0001011b747c00017c78a57f10dd7f585b7f43af0124e77fd26001c93b01000101a3b87f00017100017f10dd7f00010110dd7f1b747f000201c4537f64520100027f00017fa38f780001010001780005800001018cf57f00bd78000180000080000001000001
=Map_set#b5456763 ab9f33e2 512 cb10802a32011b74800001801b748100027e000101bb347e00018010dd800001011b748000018078a50110dd01585b0143af0124e701d26001c93b01000101a3b80100010100010110dd0100010110dd011b7401000201c45301645201000201000101a38f010001010001010005800001018cf50100bd01000180000080000001000001
=Map_set#f554d538 ab9f33e2 128 cb10802a32011b748000017c1b7480000280000101bb348000017c10dd7c0001011b747c00017c78a57f10dd7f585b7f43af0124e77fd26001c93b01000101a3b87f00017100017f10dd7f00010110dd7f1b747f000201c4537f64520100027f00017fa38f780001010001780005800001018cf57f00bd78000180000080000001000001
=Map_set#fb5d570a cbac47ef 256 cb10802a32011b74800001801b748310dd83000180bb348200010110dd800001801b740100010178a50110dd01585b0143af0124e701cad901c93b01000101a3b80100010100010110dd0100010110dd011b7401000201c45301645201000201000101a38f010001010001010005800001808cf50100bd01000101000080000001000001
=Map_swap_remove#c1aff847 9085ede6 512 1b74800001801b7480000280000180bb347600010110dd8054c880f0808000010110dd800000800000010000012a3201
=Slice_all#3fda7500 3cf6e3e1 128 0001801b74851b7485bb3485000001000080
=Slice_all#ce7b913b 6e84096d 2048 0001801b7486cb10857d9785000101000285bb3485000001000080
=Slice_best_simd#3d8e5f21 89691481 8 43af8054c8841b748d6d978dcdcb017d978d00028dbb340100018dbb348dbb3483f080801b748a00028acdcb017d978a00028a00010100018abb348a1b74886d9788cdcb017d9788000288bb3401000188bb34881b74866d9786cdcb017d9786000286bb3401000186bb34861b7486000286cdcb017d9786000286000101bb3486000080
=Slice_best_simd#68bc7915 89691481 16 43af8054c8861b748f6d978fcdcb017d978f00028fbb340100018fbb348fbb3486f080801b748a00028acdcb017d978a00028a00010100018abb348a1b74886d9788cdcb017d9788000288bb3401000188bb34881b74866d9786cdcb017d9786000286bb3401000186bb34861b7486000286cdcb017d9786000286000101bb3486000080
=Slice_best_simd#8ed294fd 89691481 8 43af8054c8831b748c6d978bcdcb017d978b00028bbb340100018bbb348bbb3481f080801b748a00028acdcb017d978a00028a00010100018abb348a1b74886d9788cdcb017d9788000288bb3401000188bb34881b74866d9786cdcb017d9786000286bb3401000186bb34861b7486000286cdcb017d9786000286000101bb3486000080
=Str_first_bytes#5598a98b 86bbde58 2048 ca77801b74803e807f1b7401cb10012e1601253e0100027ff08001000080
=Str_is_blank#7a7649dc 9b39c4fc 256 0001801b7480abc3803e8080cb1080cb100110dd8010dd80bb3401000080000076
=Str_next_char#c6de41f8 e8b362df 16384 10dd800000771b74803f528075c2011b7401cb10012e1601253e010002010000012a3201
=Str_repeat#9d9cb531 f618b3a3 512 cb108000007910dd801b74800000809f7f0195b80100010110dd010001018611010001010001015716011b7401a0f401000101000101000001
=Str_slice#beb2a7ea f2b4592c 256 cb1080cb1080cb10803e80801b7401cb10012e1601253e010002803e80801b7401cb10012e1601253e01000280000080000001
=Str_split_lines#8c74f46c 59ceef8d 4 00018010dd8cabc38cbb348c00010110dd8c000101cb108cf0808c00028cc06d011b7401cb10012e1601253e01000201f0800100018c10dd8c00010100018c00018c10dd8c00018c000080
=Str_to_int#dc019548 28170a05 512 abc3800000802a3201
=Str_with_commas#323e20a4 03ec5cc8 64 0001801b7480cb1080cdcb80000101000280000180bb340100010110dd80000180000101cb1080f080010002800000011b7486cb1085cdcb85000101000285bb34858f698000018000010100018093a283e85b81abc380000180000101000080
=Text_add_any_int#d4608b4b bc03e0ef 2097152 49ce801375011b7480380e7f0b6f7d1b747d27897d406101b39c7d1b7401bd3f0157bf0136e1011b7401278901e88f01c67301b39c01
=Text_add_int#b94fedba f617a545 4194304 cb10801b7480271f7e585b7e000080
=Wide__f#eda47ef6 04ab9798 256 892580b17680bb2a01ea7480039401000080
=Wide__fit#50366f34 2fecc563 4194304 2a728000018000010110dd807ffb80000001
=WordParts_list#fbe7c2b9 1abea02a 64 0001800001831b748310dd8210dd8110dd8110dd81253e81000282bb347e10dd8300018054c881bb347f1b748510dd8410dd8410dd8410dd84253e84000284000101bb348400017fbb347f86447f5a647fbb347b9def7e10dd0110dd0110dd01253e0100027e00017ebb340100017babc37bbb340100017b00018110dd83000181000080
=add_cell#e222fd5b f94887c0 256 00bd8046ba801886808251012a3201000001
=all_places#65438740 852bb037 16 0001801b749ecb109e1b749ebab59e00018000029ebb349e000001000080
=ascii_prefix_size#0c0b6378 aeaa3175 32 cb108030fd7b1b747f1b747f10dd7a000101ee007a7fbb7e00017f1b7487cb108738b901e04087cad97f00017fa8bc0171fc01ae920100017fbb347c1b7484cb108438b901e040845f7b7c310501f5787c00017abc7f7a70270100010100010110dd7f00010100017f00007f
=build_table#1e2fcf0d 59939b62 8 43af801b748010dd8010dd8000010110dd801b747f585b7d1b748310dd83585b8343af01bb3483585b801b748912e3893f7e8910dd80f43580bb34012a3201
=digits_to_ascii#dd655fda 268d4c75 2097152 e8a1801b7486719c86000080
=eight_digits#3a62d901 e686137c 2097152 0e9c80
=empty_proof_only#02c00ce0 00000000 33554432 000080
=empty_proof_only#0518f929 00000000 33554432 000080
=empty_proof_only#280adc4c 00000000 262144 000080
=empty_proof_only#37ebff22 00000000 67108864 000080
=empty_proof_only#5718a61e 00000000 8388608 000080
=empty_proof_only#83893b74 00000000 67108864 000080
=empty_proof_only#84a85548 00000000 67108864 000080
=empty_proof_only#b94ac52c 00000000 33554432 000080
=empty_proof_only#d39ea8b5 00000000 262144 000080
=first_index_in_long#f26f7ff3 7cfafb2c 4 f080801b7489bb34881b7492746192000288000101bb3488bb34801b748a74618a00028000010100018010dd80000080bb34011b7401af200138b901e040015f7b01d5e601f57801000001319901
=four_digits_to_ascii#121f4ab4 35a24ced 2097152 71f8801b7485719c84000080
=quick_hash_native#52bdaf92 941ad7cc 1024 b3148065e501320d80ee00761b7476a47c0165e501bb34016d3f7665e576000176cb1080d2e87c65e57c00017c1b747fd5ee7f65e57f00017f55c50165e50100010100017f000180df6680cb1001c99c017c998065e5011cd380000080
=u64_mul_high#98b4209f 942dc7f2 8388608 b97480
=up_to_four_digits#4bbf96c5 61969e46 2097152 aa5280
@unicode/unicode
=cell_width#91701b51 f7ab4e2a 1024 3e808000008030fd01
=format_table#c05846e3 eee7b587 4 0001801b74880001871b748fd15a8e1b748e44e78e000187bb348ebb34870001801b74880001871b748fcb108e1b748e00018e12168e00010100018e2b1f8ef0808e00010110dd8e00018e085f8e1b748e10dd8e00028ea83b8e3e808e75c28e00018e585b0100018e42b98ea83b87bb348ebb3487000080
=is_direction_mark#ef99df96 afe25815 512 10dd8010dd80253e80000080
=is_printable_ascii#80df8249 4f99c18e 2048 2a3280
=shows_nothing#45b2cd27 49b0a584 512 000180abc3803e8080000080000001
=words#2cab4655 361ef942 256 000180000185abc38abb018a00028a00018abccc850001801b7486a3b8851b7485000181bb3485bb3485000080
