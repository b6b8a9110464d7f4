<!DOCTYPE html>
<html lang="fr">
<head>
<meta charset="utf-8">
<meta name="viewport" content="width=device-width, initial-scale=1">
<title>Barème de l’impôt</title>
<style>
body { font-family: sans-serif; line-height: 1.4; max-width: 50em; margin: auto; padding: 1em }
h1, h2, h3 { color: #000091; break-after: avoid }
table { border-collapse: collapse; margin: 1em 0; break-inside: avoid }
th, td { border: 1px solid #bbb; padding: 0.3em 0.7em; text-align: right }
th { background: #f0f0fa }
.bands tr > :last-child, .example tr > :first-child { text-align: left }
</style>
</head>
<body>
<h1>Barème de l’impôt</h1>
<p>Cherchez la tranche de votre revenu en euros entiers, et calculez sa formule sans arrondir.</p>
<p>Arrondissez ensuite le résultat au centime inférieur.</p>
<p>Un résultat négatif est un remboursement, et s’arrondit ainsi : -12,505 € devient -12,51 €.</p>
<h2>Aidé</h2>
<table class="bands">
<tr><th>Revenu de</th><th>à</th><th>Impôt</th></tr>
<tr><td>0 €</td><td>et plus</td><td>-10 €</td></tr>
</table>
<h2>Imposé</h2>
<table class="bands">
<tr><th>Revenu de</th><th>à</th><th>Impôt</th></tr>
<tr><td>0 €</td><td>100 €</td><td>0 €</td></tr>
<tr><td>101 €</td><td>et plus</td><td>revenu × 1/3</td></tr>
</table>
<h3>Sauts de l’impôt</h3>
<ul>
<li>Quand le revenu passe de 100 € à 101 €, l’impôt augmente de 33,66 € : il passe de 0 € à 33,66 €.</li>
</ul>
<h3>Quand gagner plus laisse moins</h3>
<ul>
<li>Quand le revenu passe de 100 € à 101 €, ce qui reste tombe de 100 € à 67,34 €. Il faut un revenu de 150 € pour compenser cette perte.</li>
</ul>
<h2>Exemples de calcul</h2>
<h3>Imposé</h3>
<table class="example">
<tr><th>Revenu</th><th>100 €</th><th>101 €</th></tr>
<tr><th>Crédit</th><td>0 €</td><td>0 €</td></tr>
<tr><th>Impôt avant arrondi</th><td>0 €</td><td>33,67 €</td></tr>
</table>
<ul>
<li>Pour 100 €, le barème donne le montant fixe de 0 €, soit un impôt de 0 €.</li>
<li>Pour 101 €, le barème donne 101 € × 1/3 ≈ 33,67 €, soit un impôt de 33,66 €.</li>
</ul>
</body>
</html>
