<!DOCTYPE html>
<html lang="fr">
<head>
<meta charset="utf-8">
<meta name="viewport" content="width=device-width, initial-scale=1">
<title>Barème de l’impôt</title>
<style>
body { font-family: sans-serif; line-height: 1.4; max-width: 50em; margin: auto; padding: 1em }
h1, h2, h3 { color: #000091; break-after: avoid }
table { border-collapse: collapse; margin: 1em 0; break-inside: avoid }
th, td { border: 1px solid #bbb; padding: 0.3em 0.7em; text-align: right }
th { background: #f0f0fa }
.bands tr > :last-child, .example tr > :first-child { text-align: left }
</style>
</head>
<body>
<h1>Barème de l’impôt</h1>
<p>Cherchez la tranche de votre revenu en euros entiers, et calculez sa formule sans arrondir.</p>
<p>Arrondissez ensuite le résultat au centime le plus proche. À mi-chemin, arrondissez au-dessus.</p>
<h2>Foyer</h2>
<table class="bands">
<tr><th>Revenu de</th><th>à</th><th>Impôt</th></tr>
<tr><td>0 €</td><td>1 000 €</td><td>revenu × 0,1</td></tr>
<tr><td>1 001 €</td><td>1 010 €</td><td>revenu × 1,505 - 1 405 €</td></tr>
<tr><td>1 011 €</td><td>2 000 €</td><td>115,05 €</td></tr>
<tr><td>2 001 €</td><td>et plus</td><td>revenu × 2 - 3 884,95 €</td></tr>
</table>
<h3>Quand gagner plus laisse moins</h3>
<ul>
<li>Quand le revenu passe de 1 000 € à 1 001 €, ce qui reste tombe de 900 € à 899,49 €. Il faut un revenu de 1 016 € pour compenser cette perte.</li>
<li>Quand le revenu passe de 1 001 € à 1 010 €, chaque euro en plus est imposé à 150,5 %, et ce qui reste tombe de 899,49 € à 894,95 €. Il faut un revenu de 1 015 € pour compenser cette perte.</li>
<li>Quand le revenu passe de 2 000 € à 2 001 €, ce qui reste tombe de 1 884,95 € à 1 883,95 €. Aucun revenu plus élevé ne compense cette perte.</li>
<li>À partir d’un revenu de 2 001 €, chaque euro en plus est imposé à 200 %, et ce qui reste ne cesse de baisser depuis 1 883,95 €. Aucun revenu plus élevé ne compense cette perte.</li>
</ul>
<h2>Exemples de calcul</h2>
<h3>Foyer</h3>
<table class="example">
<tr><th>Revenu</th><th>1 000 €</th><th>1 001 €</th></tr>
<tr><th>Taux de base</th><td>10 %</td><td>10 %</td></tr>
<tr><th>Taux appliqué</th><td>10 %</td><td>150,5 %</td></tr>
<tr><th>Impôt avant arrondi</th><td>100 €</td><td>101,505 €</td></tr>
</table>
<ul>
<li>Pour 1 000 €, le barème donne 1 000 € × 0,1 = 100 €, soit un impôt de 100 €.</li>
<li>Pour 1 001 €, le barème donne 1 001 € × 1,505 - 1 405 € = 101,505 €, soit un impôt de 101,51 €.</li>
</ul>
<table class="example">
<tr><th>Revenu</th><th>1 010 €</th><th>1 011 €</th></tr>
<tr><th>Taux de base</th><td>10 %</td><td>10 %</td></tr>
<tr><th>Taux appliqué</th><td>150,5 %</td><td>150,5 %</td></tr>
<tr><th>Impôt avant arrondi</th><td>115,05 €</td><td>115,05 €</td></tr>
</table>
<ul>
<li>Pour 1 010 €, le barème donne 1 010 € × 1,505 - 1 405 € = 115,05 €, soit un impôt de 115,05 €.</li>
<li>Pour 1 011 €, le barème donne le montant fixe de 115,05 €, soit un impôt de 115,05 €.</li>
</ul>
<table class="example">
<tr><th>Revenu</th><th>2 000 €</th><th>2 001 €</th></tr>
<tr><th>Taux de base</th><td>10 %</td><td>10 %</td></tr>
<tr><th>Taux appliqué</th><td>150,5 %</td><td>150,5 %</td></tr>
<tr><th>Impôt avant arrondi</th><td>115,05 €</td><td>117,05 €</td></tr>
</table>
<ul>
<li>Pour 2 000 €, le barème donne le montant fixe de 115,05 €, soit un impôt de 115,05 €.</li>
<li>Pour 2 001 €, le barème donne 2 001 € × 2 - 3 884,95 € = 117,05 €, soit un impôt de 117,05 €.</li>
</ul>
</body>
</html>
