You ask about the cat. | That's Worsted. He's not mine, he just has his post sent here. He will only
  sleep on navy blue, and only if it's due out the next morning.
You offer to put the kettle on. | You'll stay where you're pinned. I'll do it. There's ginger nuts in
  the tin marked Buttons, and buttons in the tin marked Ginger Nuts. It keeps the family out.
You remark that it looks like rain. | Good. Rain's been the making of me. Nobody ever ordered an
  overcoat on a nice day.
You ask if she's had any difficult customers. | I had an alderman who held his stomach in for every
  fitting. So I cut it to what he gave me. He didn't breathe out till Easter.
You ask what she thinks of your coat. | I think somebody was doing their best.
You ask who has the shop next door. | It's a nail bar now. I went in for two-inch ovals and came out
  coral pink. They're lovely girls. I do their turn-ups.
You ask whether she's ever thought of retiring. | I did retire, in 1995. It was a Wednesday. I didn't
  care for it.
You ask if she ever swallows the pins. | One a decade, about. The hospital has a picture of me that
  they show the students.
You admire the plant on the windowsill. | It's plastic. I've been watering it since my niece brought
  it, so as not to hurt her feelings, and I do think it's come on.
You ask if she can tell a person's size by looking. | Size, trade, which side they sleep on, and
  whether they've had bad news. Stand up straight. There, now you've had good news.
You ask about the radio. | I only have it on for the shipping. Forties, Cromarty, Forth, Tyne. I like
  to hear that everybody's been told.
You ask what's in the locked drawer. | The good scissors. Somebody cut wrapping paper with them in
  1974, and we've not spoken since.
