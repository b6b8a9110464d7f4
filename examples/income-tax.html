<!DOCTYPE html>
<html lang="fr">
<head>
<meta charset="utf-8">
<meta name="viewport" content="width=device-width, initial-scale=1">
<title>Impôt sur les revenus de 2023</title>
<style>
body { font-family: sans-serif; line-height: 1.4; max-width: 50em; margin: auto; padding: 1em }
h1, h2, h3 { color: #000091; break-after: avoid }
table { border-collapse: collapse; margin: 1em 0; break-inside: avoid }
th, td { border: 1px solid #bbb; padding: 0.3em 0.7em; text-align: right }
th { background: #f0f0fa }
.bands tr > :last-child, .example tr > :first-child { text-align: left }
</style>
</head>
<body>
<h1>Impôt sur les revenus de 2023</h1>
<p>Revenu à retenir : Revenu net imposable</p>
<p>Cherchez la tranche de votre revenu en euros entiers, et calculez sa formule sans arrondir.</p>
<p>Arrondissez ensuite le résultat à l’euro le plus proche. À mi-chemin, arrondissez au-dessus.</p>
<h2>Personne seule</h2>
<table class="bands">
<tr><th>Revenu de</th><th>à</th><th>Impôt</th></tr>
<tr><td>0 €</td><td>17 139 €</td><td>0 €</td></tr>
<tr><td>17 140 €</td><td>28 797 €</td><td>revenu × 0,159775 - 2 677,49885 €</td></tr>
<tr><td>28 798 €</td><td>28 810 €</td><td>revenu × 0,43575 - 10 624,750925 €</td></tr>
<tr><td>28 811 €</td><td>82 341 €</td><td>revenu × 0,3 - 6 713,77 €</td></tr>
<tr><td>82 342 €</td><td>177 106 €</td><td>revenu × 0,41 - 15 771,28 €</td></tr>
<tr><td>177 107 €</td><td>et plus</td><td>revenu × 0,45 - 22 855,52 €</td></tr>
</table>
<h3>Sauts de l’impôt</h3>
<ul>
<li>Quand le revenu passe de 17 139 € à 17 140 €, l’impôt augmente de 61 € : il passe de 0 € à 61 €.</li>
</ul>
<h3>Quand gagner plus laisse moins</h3>
<ul>
<li>Quand le revenu passe de 17 139 € à 17 140 €, ce qui reste tombe de 17 139 € à 17 079 €. Il faut un revenu de 17 211 € pour compenser cette perte.</li>
</ul>
<h2>Couple</h2>
<table class="bands">
<tr><th>Revenu de</th><th>à</th><th>Impôt</th></tr>
<tr><td>0 €</td><td>32 007 €</td><td>0 €</td></tr>
<tr><td>32 008 €</td><td>51 598 €</td><td>revenu × 0,159775 - 5 052,9977 €</td></tr>
<tr><td>51 599 €</td><td>57 594 €</td><td>revenu × 0,11 - 2 484,68 €</td></tr>
<tr><td>57 595 €</td><td>164 682 €</td><td>revenu × 0,3 - 13 427,54 €</td></tr>
<tr><td>164 683 €</td><td>354 212 €</td><td>revenu × 0,41 - 31 542,56 €</td></tr>
<tr><td>354 213 €</td><td>et plus</td><td>revenu × 0,45 - 45 711,04 €</td></tr>
</table>
<h3>Sauts de l’impôt</h3>
<ul>
<li>Quand le revenu passe de 32 007 € à 32 008 €, l’impôt augmente de 61 € : il passe de 0 € à 61 €.</li>
</ul>
<h3>Quand gagner plus laisse moins</h3>
<ul>
<li>Quand le revenu passe de 32 007 € à 32 008 €, ce qui reste tombe de 32 007 € à 31 947 €. Il faut un revenu de 32 079 € pour compenser cette perte.</li>
</ul>
<h2>Couple avec deux enfants</h2>
<table class="bands">
<tr><th>Revenu de</th><th>à</th><th>Impôt</th></tr>
<tr><td>0 €</td><td>43 301 €</td><td>0 €</td></tr>
<tr><td>43 302 €</td><td>62 892 €</td><td>revenu × 0,159775 - 6 857,49655 €</td></tr>
<tr><td>62 893 €</td><td>69 571 €</td><td>revenu × 0,11 - 3 727,02 €</td></tr>
<tr><td>69 572 €</td><td>164 682 €</td><td>revenu × 0,3 - 16 945,54 €</td></tr>
<tr><td>164 683 €</td><td>354 212 €</td><td>revenu × 0,41 - 35 060,56 €</td></tr>
<tr><td>354 213 €</td><td>et plus</td><td>revenu × 0,45 - 49 229,04 €</td></tr>
</table>
<h3>Sauts de l’impôt</h3>
<ul>
<li>Quand le revenu passe de 43 301 € à 43 302 €, l’impôt augmente de 61 € : il passe de 0 € à 61 €.</li>
</ul>
<h3>Quand gagner plus laisse moins</h3>
<ul>
<li>Quand le revenu passe de 43 301 € à 43 302 €, ce qui reste tombe de 43 301 € à 43 241 €. Il faut un revenu de 43 373 € pour compenser cette perte.</li>
</ul>
<h2>Exemples de calcul</h2>
<h3>Personne seule</h3>
<table class="example">
<tr><th>Revenu net imposable</th><th>17 139 €</th><th>17 140 €</th></tr>
<tr><th>Nombre de parts</th><td>1</td><td>1</td></tr>
<tr><th>Impôt selon le quotient familial</th><td>642,95 €</td><td>643,06 €</td></tr>
<tr><th>Impôt après plafonnement</th><td>642,95 €</td><td>643,06 €</td></tr>
<tr><th>Décote</th><td>582,065125 €</td><td>582,01535 €</td></tr>
<tr><th>Impôt après décote</th><td>60,884875 €</td><td>61,04465 €</td></tr>
<tr><th>Impôt avant arrondi</th><td>0 €</td><td>61,04465 €</td></tr>
</table>
<ul>
<li>Pour 17 139 €, le barème donne le montant fixe de 0 €, soit un impôt de 0 €.</li>
<li>Pour 17 140 €, le barème donne 17 140 € × 0,159775 - 2 677,49885 € = 61,04465 €, soit un impôt de 61 €.</li>
</ul>
<table class="example">
<tr><th>Revenu net imposable</th><th>28 797 €</th><th>28 798 €</th></tr>
<tr><th>Nombre de parts</th><td>1</td><td>1</td></tr>
<tr><th>Impôt selon le quotient familial</th><td>1 925,33 €</td><td>1 925,63 €</td></tr>
<tr><th>Impôt après plafonnement</th><td>1 925,33 €</td><td>1 925,63 €</td></tr>
<tr><th>Décote</th><td>1,788175 €</td><td>1,652425 €</td></tr>
<tr><th>Impôt après décote</th><td>1 923,541825 €</td><td>1 923,977575 €</td></tr>
<tr><th>Impôt avant arrondi</th><td>1 923,541825 €</td><td>1 923,977575 €</td></tr>
</table>
<ul>
<li>Pour 28 797 €, le barème donne 28 797 € × 0,159775 - 2 677,49885 € = 1 923,541825 €, soit un impôt de 1 924 €.</li>
<li>Pour 28 798 €, le barème donne 28 798 € × 0,43575 - 10 624,750925 € = 1 923,977575 €, soit un impôt de 1 924 €.</li>
</ul>
<table class="example">
<tr><th>Revenu net imposable</th><th>28 810 €</th><th>28 811 €</th></tr>
<tr><th>Nombre de parts</th><td>1</td><td>1</td></tr>
<tr><th>Impôt selon le quotient familial</th><td>1 929,23 €</td><td>1 929,53 €</td></tr>
<tr><th>Impôt après plafonnement</th><td>1 929,23 €</td><td>1 929,53 €</td></tr>
<tr><th>Décote</th><td>0,023425 €</td><td>0 €</td></tr>
<tr><th>Impôt après décote</th><td>1 929,206575 €</td><td>1 929,53 €</td></tr>
<tr><th>Impôt avant arrondi</th><td>1 929,206575 €</td><td>1 929,53 €</td></tr>
</table>
<ul>
<li>Pour 28 810 €, le barème donne 28 810 € × 0,43575 - 10 624,750925 € = 1 929,206575 €, soit un impôt de 1 929 €.</li>
<li>Pour 28 811 €, le barème donne 28 811 € × 0,3 - 6 713,77 € = 1 929,53 €, soit un impôt de 1 930 €.</li>
</ul>
<table class="example">
<tr><th>Revenu net imposable</th><th>82 341 €</th><th>82 342 €</th></tr>
<tr><th>Nombre de parts</th><td>1</td><td>1</td></tr>
<tr><th>Impôt selon le quotient familial</th><td>17 988,53 €</td><td>17 988,94 €</td></tr>
<tr><th>Impôt après plafonnement</th><td>17 988,53 €</td><td>17 988,94 €</td></tr>
<tr><th>Décote</th><td>0 €</td><td>0 €</td></tr>
<tr><th>Impôt après décote</th><td>17 988,53 €</td><td>17 988,94 €</td></tr>
<tr><th>Impôt avant arrondi</th><td>17 988,53 €</td><td>17 988,94 €</td></tr>
</table>
<ul>
<li>Pour 82 341 €, le barème donne 82 341 € × 0,3 - 6 713,77 € = 17 988,53 €, soit un impôt de 17 989 €.</li>
<li>Pour 82 342 €, le barème donne 82 342 € × 0,41 - 15 771,28 € = 17 988,94 €, soit un impôt de 17 989 €.</li>
</ul>
<table class="example">
<tr><th>Revenu net imposable</th><th>177 106 €</th><th>177 107 €</th></tr>
<tr><th>Nombre de parts</th><td>1</td><td>1</td></tr>
<tr><th>Impôt selon le quotient familial</th><td>56 842,18 €</td><td>56 842,63 €</td></tr>
<tr><th>Impôt après plafonnement</th><td>56 842,18 €</td><td>56 842,63 €</td></tr>
<tr><th>Décote</th><td>0 €</td><td>0 €</td></tr>
<tr><th>Impôt après décote</th><td>56 842,18 €</td><td>56 842,63 €</td></tr>
<tr><th>Impôt avant arrondi</th><td>56 842,18 €</td><td>56 842,63 €</td></tr>
</table>
<ul>
<li>Pour 177 106 €, le barème donne 177 106 € × 0,41 - 15 771,28 € = 56 842,18 €, soit un impôt de 56 842 €.</li>
<li>Pour 177 107 €, le barème donne 177 107 € × 0,45 - 22 855,52 € = 56 842,63 €, soit un impôt de 56 843 €.</li>
</ul>
<h3>Couple</h3>
<table class="example">
<tr><th>Revenu net imposable</th><th>32 007 €</th><th>32 008 €</th></tr>
<tr><th>Nombre de parts</th><td>2</td><td>2</td></tr>
<tr><th>Impôt selon le quotient familial</th><td>1 036,09 €</td><td>1 036,20 €</td></tr>
<tr><th>Impôt après plafonnement</th><td>1 036,09 €</td><td>1 036,20 €</td></tr>
<tr><th>Décote</th><td>975,169275 €</td><td>975,1195 €</td></tr>
<tr><th>Impôt après décote</th><td>60,920725 €</td><td>61,0805 €</td></tr>
<tr><th>Impôt avant arrondi</th><td>0 €</td><td>61,0805 €</td></tr>
</table>
<ul>
<li>Pour 32 007 €, le barème donne le montant fixe de 0 €, soit un impôt de 0 €.</li>
<li>Pour 32 008 €, le barème donne 32 008 € × 0,159775 - 5 052,9977 € = 61,0805 €, soit un impôt de 61 €.</li>
</ul>
<table class="example">
<tr><th>Revenu net imposable</th><th>51 598 €</th><th>51 599 €</th></tr>
<tr><th>Nombre de parts</th><td>2</td><td>2</td></tr>
<tr><th>Impôt selon le quotient familial</th><td>3 191,10 €</td><td>3 191,21 €</td></tr>
<tr><th>Impôt après plafonnement</th><td>3 191,10 €</td><td>3 191,21 €</td></tr>
<tr><th>Décote</th><td>0,02725 €</td><td>0 €</td></tr>
<tr><th>Impôt après décote</th><td>3 191,07275 €</td><td>3 191,21 €</td></tr>
<tr><th>Impôt avant arrondi</th><td>3 191,07275 €</td><td>3 191,21 €</td></tr>
</table>
<ul>
<li>Pour 51 598 €, le barème donne 51 598 € × 0,159775 - 5 052,9977 € = 3 191,07275 €, soit un impôt de 3 191 €.</li>
<li>Pour 51 599 €, le barème donne 51 599 € × 0,11 - 2 484,68 € = 3 191,21 €, soit un impôt de 3 191 €.</li>
</ul>
<table class="example">
<tr><th>Revenu net imposable</th><th>57 594 €</th><th>57 595 €</th></tr>
<tr><th>Nombre de parts</th><td>2</td><td>2</td></tr>
<tr><th>Impôt selon le quotient familial</th><td>3 850,66 €</td><td>3 850,96 €</td></tr>
<tr><th>Impôt après plafonnement</th><td>3 850,66 €</td><td>3 850,96 €</td></tr>
<tr><th>Décote</th><td>0 €</td><td>0 €</td></tr>
<tr><th>Impôt après décote</th><td>3 850,66 €</td><td>3 850,96 €</td></tr>
<tr><th>Impôt avant arrondi</th><td>3 850,66 €</td><td>3 850,96 €</td></tr>
</table>
<ul>
<li>Pour 57 594 €, le barème donne 57 594 € × 0,11 - 2 484,68 € = 3 850,66 €, soit un impôt de 3 851 €.</li>
<li>Pour 57 595 €, le barème donne 57 595 € × 0,3 - 13 427,54 € = 3 850,96 €, soit un impôt de 3 851 €.</li>
</ul>
<table class="example">
<tr><th>Revenu net imposable</th><th>164 682 €</th><th>164 683 €</th></tr>
<tr><th>Nombre de parts</th><td>2</td><td>2</td></tr>
<tr><th>Impôt selon le quotient familial</th><td>35 977,06 €</td><td>35 977,47 €</td></tr>
<tr><th>Impôt après plafonnement</th><td>35 977,06 €</td><td>35 977,47 €</td></tr>
<tr><th>Décote</th><td>0 €</td><td>0 €</td></tr>
<tr><th>Impôt après décote</th><td>35 977,06 €</td><td>35 977,47 €</td></tr>
<tr><th>Impôt avant arrondi</th><td>35 977,06 €</td><td>35 977,47 €</td></tr>
</table>
<ul>
<li>Pour 164 682 €, le barème donne 164 682 € × 0,3 - 13 427,54 € = 35 977,06 €, soit un impôt de 35 977 €.</li>
<li>Pour 164 683 €, le barème donne 164 683 € × 0,41 - 31 542,56 € = 35 977,47 €, soit un impôt de 35 977 €.</li>
</ul>
<table class="example">
<tr><th>Revenu net imposable</th><th>354 212 €</th><th>354 213 €</th></tr>
<tr><th>Nombre de parts</th><td>2</td><td>2</td></tr>
<tr><th>Impôt selon le quotient familial</th><td>113 684,36 €</td><td>113 684,81 €</td></tr>
<tr><th>Impôt après plafonnement</th><td>113 684,36 €</td><td>113 684,81 €</td></tr>
<tr><th>Décote</th><td>0 €</td><td>0 €</td></tr>
<tr><th>Impôt après décote</th><td>113 684,36 €</td><td>113 684,81 €</td></tr>
<tr><th>Impôt avant arrondi</th><td>113 684,36 €</td><td>113 684,81 €</td></tr>
</table>
<ul>
<li>Pour 354 212 €, le barème donne 354 212 € × 0,41 - 31 542,56 € = 113 684,36 €, soit un impôt de 113 684 €.</li>
<li>Pour 354 213 €, le barème donne 354 213 € × 0,45 - 45 711,04 € = 113 684,81 €, soit un impôt de 113 685 €.</li>
</ul>
<h3>Couple avec deux enfants</h3>
<table class="example">
<tr><th>Revenu net imposable</th><th>43 301 €</th><th>43 302 €</th></tr>
<tr><th>Nombre de parts</th><td>3</td><td>3</td></tr>
<tr><th>Impôt selon le quotient familial</th><td>1 036,09 €</td><td>1 036,20 €</td></tr>
<tr><th>Impôt après plafonnement</th><td>1 036,09 €</td><td>1 036,20 €</td></tr>
<tr><th>Décote</th><td>975,169275 €</td><td>975,1195 €</td></tr>
<tr><th>Impôt après décote</th><td>60,920725 €</td><td>61,0805 €</td></tr>
<tr><th>Impôt avant arrondi</th><td>0 €</td><td>61,0805 €</td></tr>
</table>
<ul>
<li>Pour 43 301 €, le barème donne le montant fixe de 0 €, soit un impôt de 0 €.</li>
<li>Pour 43 302 €, le barème donne 43 302 € × 0,159775 - 6 857,49655 € = 61,0805 €, soit un impôt de 61 €.</li>
</ul>
<table class="example">
<tr><th>Revenu net imposable</th><th>62 892 €</th><th>62 893 €</th></tr>
<tr><th>Nombre de parts</th><td>3</td><td>3</td></tr>
<tr><th>Impôt selon le quotient familial</th><td>3 191,10 €</td><td>3 191,21 €</td></tr>
<tr><th>Impôt après plafonnement</th><td>3 191,10 €</td><td>3 191,21 €</td></tr>
<tr><th>Décote</th><td>0,02725 €</td><td>0 €</td></tr>
<tr><th>Impôt après décote</th><td>3 191,07275 €</td><td>3 191,21 €</td></tr>
<tr><th>Impôt avant arrondi</th><td>3 191,07275 €</td><td>3 191,21 €</td></tr>
</table>
<ul>
<li>Pour 62 892 €, le barème donne 62 892 € × 0,159775 - 6 857,49655 € = 3 191,07275 €, soit un impôt de 3 191 €.</li>
<li>Pour 62 893 €, le barème donne 62 893 € × 0,11 - 3 727,02 € = 3 191,21 €, soit un impôt de 3 191 €.</li>
</ul>
<table class="example">
<tr><th>Revenu net imposable</th><th>69 571 €</th><th>69 572 €</th></tr>
<tr><th>Nombre de parts</th><td>3</td><td>3</td></tr>
<tr><th>Impôt selon le quotient familial</th><td>3 925,79 €</td><td>3 925,90 €</td></tr>
<tr><th>Impôt après plafonnement</th><td>3 925,79 €</td><td>3 926,06 €</td></tr>
<tr><th>Décote</th><td>0 €</td><td>0 €</td></tr>
<tr><th>Impôt après décote</th><td>3 925,79 €</td><td>3 926,06 €</td></tr>
<tr><th>Impôt avant arrondi</th><td>3 925,79 €</td><td>3 926,06 €</td></tr>
</table>
<ul>
<li>Pour 69 571 €, le barème donne 69 571 € × 0,11 - 3 727,02 € = 3 925,79 €, soit un impôt de 3 926 €.</li>
<li>Pour 69 572 €, le barème donne 69 572 € × 0,3 - 16 945,54 € = 3 926,06 €, soit un impôt de 3 926 €.</li>
</ul>
<table class="example">
<tr><th>Revenu net imposable</th><th>164 682 €</th><th>164 683 €</th></tr>
<tr><th>Nombre de parts</th><td>3</td><td>3</td></tr>
<tr><th>Impôt selon le quotient familial</th><td>29 263,29 €</td><td>29 263,59 €</td></tr>
<tr><th>Impôt après plafonnement</th><td>32 459,06 €</td><td>32 459,47 €</td></tr>
<tr><th>Décote</th><td>0 €</td><td>0 €</td></tr>
<tr><th>Impôt après décote</th><td>32 459,06 €</td><td>32 459,47 €</td></tr>
<tr><th>Impôt avant arrondi</th><td>32 459,06 €</td><td>32 459,47 €</td></tr>
</table>
<ul>
<li>Pour 164 682 €, le barème donne 164 682 € × 0,3 - 16 945,54 € = 32 459,06 €, soit un impôt de 32 459 €.</li>
<li>Pour 164 683 €, le barème donne 164 683 € × 0,41 - 35 060,56 € = 32 459,47 €, soit un impôt de 32 459 €.</li>
</ul>
<table class="example">
<tr><th>Revenu net imposable</th><th>354 212 €</th><th>354 213 €</th></tr>
<tr><th>Nombre de parts</th><td>3</td><td>3</td></tr>
<tr><th>Impôt selon le quotient familial</th><td>97 913,08 €</td><td>97 913,49 €</td></tr>
<tr><th>Impôt après plafonnement</th><td>110 166,36 €</td><td>110 166,81 €</td></tr>
<tr><th>Décote</th><td>0 €</td><td>0 €</td></tr>
<tr><th>Impôt après décote</th><td>110 166,36 €</td><td>110 166,81 €</td></tr>
<tr><th>Impôt avant arrondi</th><td>110 166,36 €</td><td>110 166,81 €</td></tr>
</table>
<ul>
<li>Pour 354 212 €, le barème donne 354 212 € × 0,41 - 35 060,56 € = 110 166,36 €, soit un impôt de 110 166 €.</li>
<li>Pour 354 213 €, le barème donne 354 213 € × 0,45 - 49 229,04 € = 110 166,81 €, soit un impôt de 110 167 €.</li>
</ul>
</body>
</html>
