Ami tɔ̃ga apeleka.	Mother went to the river.
Ŋɔ́riru amisə̀ wapeleka.	The children went with Mother.
Ami nisu amika.	Mother saw a bird.
Nisu tupaka akɔ̃ga.	The bird sang on the hill.
Ami dakosə̀ silalu atiŋga.	Mother caught fish with a spear.
«Hɔ nisu, sila nibɛ́mɛ́.»	“I drink water, and I will eat fish.”
Nisulu tɔ̃ga hɔ wasuka.	The birds drank water at the river.
Ŋɔ́ri amika apeleka.	A child went to Mother.
«Bɛ̀ka upelemɛ́, silalu umimɛ́.»	“You will go to the house, and you will see the fish.”
Ŋɔ́riru nisulusə̀ tupaka wakɔ̃ga, ami bɛ̀ka silalu abɛ́ka, wasu tɔ̃ga alɔ̃́ga.	The children sang with the birds on the hill, Mother ate the fish at the house, and rain fell on the river.
