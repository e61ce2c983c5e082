stet 55 sha384:26ddffcae810c9e652173bd82c143449b901fbec22662ef3d37be99e9c436ea6b13803723d2f2c6d0cbd96cded67af8a

// All that this program may access. If its code needs more, stet check says what to add.
//
// The drives' files are for `repair`. They're listed one by one because $1 stands for every
// command's first operand, and no link may lead out of a folder that can be edited. With $1 itself
// here, or $1/0, `plan` would refuse a CSV file or an --out that's a link in such a folder.
limits src/main.stet
  may read args, /dev/stdout
  may edit $--out
  may edit $1/0/data, $1/1/data, $1/2/data, $1/3/data, $1/4/data, $1/5/data, $1/6/data, $1/7/data
  may edit $1/8/data, $1/9/data, $1/10/data, $1/11/data, $1/12/data, $1/13/data, $1/14/data
  may edit $1/15/data, $1/16/data, $1/17/data, $1/18/data, $1/19/data, $1/20/data, $1/21/data
  may edit $1/22/data, $1/23/data, $1/24/data, $1/25/data, $1/26/data, $1/27/data, $1/28/data
  may edit $1/29/data, $1/30/data, $1/31/data, $1/32/data, $1/33/data, $1/34/data, $1/35/data
  may edit $1/36/data, $1/37/data, $1/38/data, $1/39/data, $1/40/data, $1/41/data, $1/42/data
  may edit $1/43/data, $1/44/data, $1/45/data, $1/46/data, $1/47/data, $1/48/data, $1/49/data
  may edit $1/50/data, $1/51/data, $1/52/data, $1/53/data, $1/54/data, $1/55/data, $1/56/data
  may edit $1/57/data, $1/58/data, $1/59/data, $1/60/data, $1/61/data, $1/62/data, $1/63/data
  may edit $1/64/data, $1/65/data, $1/66/data, $1/67/data, $1/68/data, $1/69/data, $1/70/data
  may edit $1/71/data, $1/72/data, $1/73/data, $1/74/data, $1/75/data, $1/76/data, $1/77/data
  may edit $1/78/data, $1/79/data, $1/80/data, $1/81/data, $1/82/data, $1/83/data, $1/84/data
  may edit $1/85/data, $1/86/data, $1/87/data, $1/88/data, $1/89/data, $1/90/data, $1/91/data
  may edit $1/92/data, $1/93/data, $1/94/data, $1/95/data, $1/96/data, $1/97/data, $1/98/data
  may edit $1/99/data, $1/100/data, $1/101/data, $1/102/data, $1/103/data, $1/104/data, $1/105/data
  may edit $1/106/data, $1/107/data, $1/108/data, $1/109/data, $1/110/data, $1/111/data
  may edit $1/112/data, $1/113/data, $1/114/data, $1/115/data, $1/116/data, $1/117/data
  may edit $1/118/data, $1/119/data, $1/120/data, $1/121/data, $1/122/data, $1/123/data
  may edit $1/124/data, $1/125/data, $1/126/data, $1/127/data, $1/128/data, $1/129/data
  may edit $1/130/data, $1/131/data, $1/132/data, $1/133/data, $1/134/data, $1/135/data
  may edit $1/136/data, $1/137/data, $1/138/data, $1/139/data, $1/140/data, $1/141/data
  may edit $1/142/data, $1/143/data, $1/144/data, $1/145/data, $1/146/data, $1/147/data
  may edit $1/148/data, $1/149/data, $1/150/data, $1/151/data, $1/152/data, $1/153/data
  may edit $1/154/data, $1/155/data, $1/156/data, $1/157/data, $1/158/data, $1/159/data
  may edit $1/160/data, $1/161/data, $1/162/data, $1/163/data, $1/164/data, $1/165/data
  may edit $1/166/data, $1/167/data, $1/168/data, $1/169/data, $1/170/data, $1/171/data
  may edit $1/172/data, $1/173/data, $1/174/data, $1/175/data, $1/176/data, $1/177/data
  may edit $1/178/data, $1/179/data, $1/180/data, $1/181/data, $1/182/data, $1/183/data
  may edit $1/184/data, $1/185/data, $1/186/data, $1/187/data, $1/188/data, $1/189/data
  may edit $1/190/data, $1/191/data, $1/192/data, $1/193/data, $1/194/data, $1/195/data
  may edit $1/196/data, $1/197/data, $1/198/data, $1/199/data, $1/200/data, $1/201/data
  may edit $1/202/data, $1/203/data, $1/204/data, $1/205/data, $1/206/data, $1/207/data
  may edit $1/208/data, $1/209/data, $1/210/data, $1/211/data, $1/212/data, $1/213/data
  may edit $1/214/data, $1/215/data, $1/216/data, $1/217/data, $1/218/data, $1/219/data
  may edit $1/220/data, $1/221/data, $1/222/data, $1/223/data, $1/224/data, $1/225/data
  may edit $1/226/data, $1/227/data, $1/228/data, $1/229/data, $1/230/data, $1/231/data
  may edit $1/232/data, $1/233/data, $1/234/data, $1/235/data, $1/236/data, $1/237/data
  may edit $1/238/data, $1/239/data, $1/240/data, $1/241/data, $1/242/data, $1/243/data
  may edit $1/244/data, $1/245/data, $1/246/data, $1/247/data, $1/248/data, $1/249/data
  may edit $1/250/data, $1/251/data, $1/252/data, $1/253/data, $1/254/data, $1/255/data
