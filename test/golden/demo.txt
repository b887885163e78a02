gloom, bleak, made me cry, haunting, grief
  The Road; Never Let Me Go; A Little Life
cozy, wholesome, comfort read, found family, magic
  Anne of Green Gables; The House in the Cerulean Sea; Legends & Lattes
sea, adventure, swashbuckling, epic, journey
  Master and Commander; Treasure Island; Moby-Dick
mystery, detective, whodunit, twisty, dark
  The Murder of Roger Ackroyd; The Murder at the Vicarage; The Big Sleep
romance, slow burn, banter, funny, witty
  Emma; Book Lovers; Pride and Prejudice

The Road: 93% Tearjerkers, 7% sea & adventure
  Is it also: classic, romance, sea?

Like The Road, less gloom, more adventure:
  The Call of the Wild: 52% Tearjerkers, 45% sea & adventure, 3% cozy & wholesome
  The Terror: 50% Tearjerkers, 49% sea & adventure, 1% mystery & detective
  Where the Red Fern Grows: 59% Tearjerkers, 33% cozy & wholesome, 8% sea & adventure
