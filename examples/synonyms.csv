Pinot Noir,Spätburgunder,Pinot Nero
Syrah,Shiraz
