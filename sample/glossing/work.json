{"sentences":[{"source":"river.txt","number":1,"line":"Ami tɔ̃ga apeleka.","words":[{"before":"","text":"Ami","after":"","morphs":[{"form":"Ami","entry":{"headword":"ami","gloss":"mother","kind":"stem"}}]},{"before":"","text":"tɔ̃ga","after":"","morphs":[{"form":"tɔ̃","entry":{"headword":"tɔ̃","gloss":"river","kind":"stem"}},{"form":"ga","entry":{"headword":"ka","gloss":"LOC","kind":"suffix"}}]},{"before":"","text":"apeleka","after":".","morphs":[{"form":"a","entry":{"headword":"a","gloss":"3SG","kind":"prefix"}},{"form":"pele","entry":{"headword":"pele","gloss":"go","kind":"stem"}},{"form":"ka","entry":{"headword":"ka","gloss":"PST","kind":"suffix"}}]}],"given_translation":"Mother went to the river."},{"source":"river.txt","number":2,"line":"Ŋɔ́riru amisə̀ wapeleka.","words":[{"before":"","text":"Ŋɔ́riru","after":"","morphs":[{"form":"Ŋɔ́ri","entry":{"headword":"ŋɔ́ri","gloss":"child","kind":"stem"}},{"form":"ru","entry":{"headword":"lu","gloss":"PL","kind":"suffix"}}]},{"before":"","text":"amisə̀","after":"","morphs":[{"form":"ami","entry":{"headword":"ami","gloss":"mother","kind":"stem"}},{"form":"sə̀","entry":{"headword":"sə̀","gloss":"COM","kind":"suffix"}}]},{"before":"","text":"wapeleka","after":".","morphs":[{"form":"wa","entry":{"headword":"wa","gloss":"3PL","kind":"prefix"}},{"form":"pele","entry":{"headword":"pele","gloss":"go","kind":"stem"}},{"form":"ka","entry":{"headword":"ka","gloss":"PST","kind":"suffix"}}]}],"given_translation":"The children went with Mother."},{"source":"river.txt","number":3,"line":"Ami nisu amika.","words":[{"before":"","text":"Ami","after":"","morphs":[{"form":"Ami","entry":{"headword":"ami","gloss":"mother","kind":"stem"}}]},{"before":"","text":"nisu","after":"","morphs":[{"form":"nisu","entry":{"headword":"nisu","gloss":"bird","kind":"stem"}}]},{"before":"","text":"amika","after":".","morphs":[{"form":"a","entry":{"headword":"a","gloss":"3SG","kind":"prefix"}},{"form":"mi","entry":{"headword":"mi","gloss":"see","kind":"stem"}},{"form":"ka","entry":{"headword":"ka","gloss":"PST","kind":"suffix"}}]}],"given_translation":"Mother saw a bird."},{"source":"river.txt","number":4,"line":"Nisu tupaka akɔ̃ga.","words":[{"before":"","text":"Nisu","after":"","morphs":[{"form":"Nisu","entry":{"headword":"nisu","gloss":"bird","kind":"stem"}}]},{"before":"","text":"tupaka","after":"","morphs":[{"form":"tupa","entry":{"headword":"tupa","gloss":"hill","kind":"stem"}},{"form":"ka","entry":{"headword":"ka","gloss":"LOC","kind":"suffix"}}]},{"before":"","text":"akɔ̃ga","after":".","morphs":[{"form":"a","entry":{"headword":"a","gloss":"3SG","kind":"prefix"}},{"form":"kɔ̃","entry":{"headword":"kɔ̃","gloss":"sing","kind":"stem"}},{"form":"ga","entry":{"headword":"ka","gloss":"PST","kind":"suffix"}}]}],"given_translation":"The bird sang on the hill."},{"source":"river.txt","number":5,"line":"Ami dakosə̀ silalu atiŋga.","words":[{"before":"","text":"Ami","after":"","morphs":[{"form":"Ami","entry":{"headword":"ami","gloss":"mother","kind":"stem"}}]},{"before":"","text":"dakosə̀","after":"","morphs":[{"form":"dako","entry":{"headword":"dako","gloss":"spear","kind":"stem"}},{"form":"sə̀","entry":{"headword":"sə̀","gloss":"COM","kind":"suffix"}}]},{"before":"","text":"silalu","after":"","morphs":[{"form":"sila","entry":{"headword":"sila","gloss":"fish","kind":"stem"}},{"form":"lu","entry":{"headword":"lu","gloss":"PL","kind":"suffix"}}]},{"before":"","text":"atiŋga","after":".","morphs":[{"form":"a","entry":{"headword":"a","gloss":"3SG","kind":"prefix"}},{"form":"tiŋ","entry":{"headword":"tiŋ","gloss":"catch","kind":"stem"}},{"form":"ga","entry":{"headword":"ka","gloss":"PST","kind":"suffix"}}]}],"given_translation":"Mother caught fish with a spear."},{"source":"river.txt","number":6,"line":"«Hɔ nisu, sila nibɛ́mɛ́.»","words":[{"before":"«","text":"Hɔ","after":"","morphs":[{"form":"Hɔ","entry":{"headword":"hɔ","gloss":"water","kind":"stem"}}]},{"before":"","text":"nisu","after":",","morphs":[{"form":"ni","entry":{"headword":"ni","gloss":"1SG","kind":"prefix"}},{"form":"su","entry":{"headword":"su","gloss":"drink","kind":"stem"}}]},{"before":"","text":"sila","after":"","morphs":[{"form":"sila","entry":{"headword":"sila","gloss":"fish","kind":"stem"}}]},{"before":"","text":"nibɛ́mɛ́","after":".»","morphs":[{"form":"ni","entry":{"headword":"ni","gloss":"1SG","kind":"prefix"}},{"form":"bɛ́","entry":{"headword":"bɛ́","gloss":"eat","kind":"stem"}},{"form":"mɛ́","entry":{"headword":"mɛ́","gloss":"FUT","kind":"suffix"}}]}],"given_translation":"“I drink water, and I will eat fish.”"},{"source":"river.txt","number":7,"line":"Nisulu tɔ̃ga hɔ wasuka.","words":[{"before":"","text":"Nisulu","after":"","morphs":[]},{"before":"","text":"tɔ̃ga","after":"","morphs":[]},{"before":"","text":"hɔ","after":"","morphs":[]},{"before":"","text":"wasuka","after":".","morphs":[]}],"given_translation":"The birds drank water at the river."},{"source":"river.txt","number":8,"line":"Ŋɔ́ri amika apeleka.","words":[{"before":"","text":"Ŋɔ́ri","after":"","morphs":[]},{"before":"","text":"amika","after":"","morphs":[]},{"before":"","text":"apeleka","after":".","morphs":[]}],"given_translation":"A child went to Mother."},{"source":"river.txt","number":9,"line":"«Bɛ̀ka upelemɛ́, silalu umimɛ́.»","words":[{"before":"«","text":"Bɛ̀ka","after":"","morphs":[]},{"before":"","text":"upelemɛ́","after":",","morphs":[]},{"before":"","text":"silalu","after":"","morphs":[]},{"before":"","text":"umimɛ́","after":".»","morphs":[]}],"given_translation":"“You will go to the house, and you will see the fish.”"},{"source":"river.txt","number":10,"line":"Ŋɔ́riru nisulusə̀ tupaka wakɔ̃ga, ami bɛ̀ka silalu abɛ́ka, wasu tɔ̃ga alɔ̃́ga.","words":[{"before":"","text":"Ŋɔ́riru","after":"","morphs":[]},{"before":"","text":"nisulusə̀","after":"","morphs":[]},{"before":"","text":"tupaka","after":"","morphs":[]},{"before":"","text":"wakɔ̃ga","after":",","morphs":[]},{"before":"","text":"ami","after":"","morphs":[]},{"before":"","text":"bɛ̀ka","after":"","morphs":[]},{"before":"","text":"silalu","after":"","morphs":[]},{"before":"","text":"abɛ́ka","after":",","morphs":[]},{"before":"","text":"wasu","after":"","morphs":[]},{"before":"","text":"tɔ̃ga","after":"","morphs":[]},{"before":"","text":"alɔ̃́ga","after":".","morphs":[]}],"given_translation":"The children sang with the birds on the hill, Mother ate the fish at the house, and rain fell on the river."}]}