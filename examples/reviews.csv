group,review
doubters,"Slow, repetitive and sentimental. I was bored."
admirers,The plot twist took my breath away! Gorgeous writing too.
admirers,"Vivid characters, sharp dialogue, and a storm I won't forget."
admirers,I couldn't put it down. Marit is a heroine I'll remember for years.
admirers,Gentle and warm. The humour lifts a sad story.
admirers,I cried twice and laughed often. Wonderful.
admirers,The prose is beautiful and the story is deeply moving.
doubters,I skimmed the letters. Tedious and repetitive.
admirers,"Slow at first, then gripping. The storm chapter is unforgettable."
admirers,Lyrical without being showy. The island is a character in itself.
doubters,"I wanted to love it, but the pace is glacial and the ending is rushed."
admirers,Beautifully written. The descriptions of the sea are gorgeous.
doubters,Sentimental and slow. I don't understand the hype.
doubters,"Lovely cover, dull book. A waste of time."
admirers,"Gentle humour, lyrical descriptions, and a wise, quiet heart."
doubters,A depressing story with irritating characters. It wasn't funny at all.
doubters,Overrated. The author's first novel was much better.
doubters,The pace dragged and the dialogue was wooden. Disappointed.
doubters,"The two timelines were confusing, and the flashbacks dragged."
admirers,Marit's voice is so funny and so honest. I loved her.
doubters,Nothing happens. Endless descriptions of the weather.
admirers,"Warm, funny, and wise about family secrets."
admirers,"It's long, but I didn't want it to end. Rich characters."
admirers,A slow burn with a perfect ending. Be patient with the first chapters.
admirers,A page turner with a poet's ear. A masterpiece.
doubters,The plot is thin and the coincidences are ridiculous.
admirers,I loved the letters between the sisters. Such beautiful writing.
doubters,Disappointing after all the hype. The ending felt rushed.
admirers,Atmospheric and haunting. Read it by the fire in winter.
doubters,The dialogue is wooden. Nobody talks like Marit.
admirers,"A haunting story about grief and forgiveness, told with real warmth."
doubters,Pretentious. Endless metaphors and a thin plot.
doubters,Too long by a hundred pages. Where was the editor?
admirers,Wonderful characters. The narrator made me laugh and cry.
admirers,"The mystery is gripping, but it's the characters that haunt me."
admirers,"Luminous writing, with a strong sense of place. I want to visit the island."
doubters,It needed an editor. The middle drags badly.
admirers,What a plot twist! I went straight back to the first chapter.
admirers,"The flashbacks are handled with great skill, and the ending is perfect."
doubters,"The lighthouse keeper is a cliché, and the romance is predictable."
admirers,"Couldn't put it down! Atmospheric, vivid and full of heart."
admirers,Perfect for a book club: so much to say about forgiveness.
admirers,Never boring. The family secrets unfold at just the right pace.
doubters,"Bleak, slow and depressing. So much weather!"
admirers,"A slow burn of a love story, beautifully written."
doubters,A waste of time. Pretentious and dull.
admirers,The dialogue sparkles. Warm characters and a satisfying mystery.
admirers,"The sense of place is extraordinary: salt, fog and seabirds."
admirers,The author writes about winter and the sea like nobody else. Beautiful.
admirers,"Rich, tender story. I've bought three copies for friends."
doubters,"Not funny, whatever the cover says. Just dull."
admirers,Clever structure. The two timelines meet in a satisfying ending.
admirers,"Loved the island, loved the sisters, loved the ending."
doubters,"Beautiful writing, but where is the plot?"
doubters,Confusing structure. I kept losing track of the timelines.
admirers,Beautiful prose and a wonderful sense of place. I could smell the sea.
admirers,A quiet masterpiece about memory and home.
admirers,Our book club loved it. We argued about the ending for an hour.
admirers,A haunting meditation on memory. The letters are unforgettable.
admirers,Moving and honest about grief. I cried on the bus.
doubters,Boring. I didn't care about either of the sisters.
doubters,Too long and too slow. I gave up after 200 pages.
doubters,"Bored by the descriptions, confused by the flashbacks. Gave up."
doubters,I didn't care who wrote the letters. A boring mystery.
admirers,"A slow burn, and worth every page. The ending made me cry."
doubters,Our book club was split. I found it tedious and far too long.
doubters,Purple prose and flat characters. Overrated.
admirers,"Quiet, wise and moving. The two sisters felt like family."
doubters,"Flat characters, and a mystery that I solved by page fifty."
admirers,"Stayed up until three. A real page-turner, with a clever plot twist."
admirers,"A beautiful book about sisters, grief and the sea."
doubters,The plot twist was predictable from the first chapter.
doubters,I gave up halfway. The narrator is irritating.
doubters,"Predictable story, full of clichés about island life."
doubters,Too many metaphors about the sea. Purple prose on every page.
admirers,Her best novel yet. The prose is luminous.
admirers,"The lighthouse keeper broke my heart. A moving, tender novel."
admirers,Funny and tender. The old lighthouse keeper steals every chapter.
doubters,"Nothing happens for chapters, then a rushed ending."
admirers,"I can't put it down, even on a second reading. Loved it."
