MTCè€‡‚xU”	Já¢÷”ø.ÖÃ69µm‡€4øZP%/†‹Þ`O"$“eÝJ¦°Ñz€€‡‚xU”	Já¢÷”ø.ÖÃ69µmÿÿ‡‚xU”	Já¢÷•&–1¦)+ì¤Ñ.