Legends & Lattes | cozy, found family, magic | Cozy!, comfort read, found-family | #cozy, magic, to read | wholesome, comfort-read
The House in the Cerulean Sea | wholesome, found family, made me cry | cozy, magic, Found Family | comfort read, wholesome | cozy, to-read
Anne of Green Gables | cozy, wholesome, classic | comfort read, small town | COSY, found family | wholesome, to read
Cranford | small town, cosy, classic | cosy, witty | comfort read, to read
The Wind in the Willows | cosy, cozy, wholesome | classic, comfort read, adventure | cozy, to read
The Thursday Murder Club | mystery, cozy, witty | whodunit, small town | cozy, found family, mystery | whodunit, to read
The Murder at the Vicarage | whodunit, mystery, small town | detective, cozy | mystery, twisty, classic | whodunit, detective
The Murder of Roger Ackroyd | mystery, twisty, unreliable narrator | whodunit, detective | Unreliable-Narrator, twisty | mystery, whodunit, to read
The Hound of the Baskervilles | detective, mystery, gloom | whodunit, classic, adventure | mystery, detective | to read
Gone Girl | twisty, mystery, dark | unreliable narrator, twisty | dark, whodunit, SPOILER: it's not what it seems | to read
The Big Sleep | detective, mystery | dark, detective, witty | mystery, twisty, to read
In the Woods | mystery, gloom, detective | dark, whodunit, haunting | mystery, bleak | to read
The Road | bleak, gloom, made me cry | dark, survival, journey | Gloom, made-me-cry, haunting | bleak, grief, to read
Never Let Me Go | made me cry, haunting, gloom | grief, bleak | made_me_cry, gloom | haunting, to read
A Little Life | made me cry, Made Me Cry!!, MADE ME CRY | bleak, grief, dark | gloom, grief | made me cry, to read
The Bell Jar | gloom, dark, classic | bleak, haunting | gloom, to read
Where the Red Fern Grows | made me cry, the dog dies, grief | The Dog Dies, adventure | made me cry, wholesome | the-dog-dies, to read
The Terror | survival, gloom, sea | dark, bleak, adventure | haunting, sea, journey | gloom, to read
Moby-Dick | sea, adventure, gloom | classic, journey, epic | sea, dark | adventure, to read
The Call of the Wild | adventure, survival | journey, adventure, bleak | survival, classic, the dog dies | made me cry, to read
Treasure Island | adventure, sea, swashbuckling | adventure, classic, page turner | swashbuckling, journey | Adventure!, to read
The Hobbit | adventure, journey, magic | cozy, adventure, epic | journey, comfort read | adventure, to read
Master and Commander | sea, adventure | swashbuckling, sea, journey | adventure, epic, to read
The Three Musketeers | swashbuckling, adventure | classic, epic, page-turner | adventure, witty, to read
The Princess Bride | adventure, witty, romance | swashbuckling, funny | romance, banter, adventure | funny, to read
Pride and Prejudice | romance, witty, slow burn | banter, classic, romance | slow-burn, comfort read | witty, romance, to read
Emma | romance, witty, small town | banter, funny | slow burn, classic | romance, to read
Book Lovers | romance, banter, funny | small town, romance | banter, witty | slow burn, to read
Persuasion | romance, slow burn | Slow Burn, classic, made me cry | romance, witty, to read
Wuthering Heights | gloom, romance, haunting | dark, classic, bleak | gloom, grief | romance, to read
Middlemarch | to read
War and Peace | To-Read | to read
Ulysses | #TBR
Infinite Jest | to read
Don Quixote | To-Read | to read
Bleak House | #TBR
Anna Karenina | to read
Vanity Fair | To-Read | to read
The Brothers Karamazov | #TBR
Tristram Shandy | to read
Clarissa | To-Read | to read
The Magic Mountain | #TBR
Swann's Way | to read
Buddenbrooks | To-Read | to read
The Tale of Genji | #TBR
