<!DOCTYPE html>
<html lang="fr">
<head>
<meta charset="utf-8">
<meta name="viewport" content="width=device-width, initial-scale=1">
<title>Impôt sur les revenus de 2023</title>
<style>
body { font-family: sans-serif; line-height: 1.4; max-width: 50em; margin: auto; padding: 1em }
h1, h2, h3 { color: #000091; break-after: avoid }
table { border-collapse: collapse; margin: 1em 0; break-inside: avoid }
th, td { border: 1px solid #bbb; padding: 0.3em 0.7em; text-align: right }
th { background: #f0f0fa }
.bands tr > :last-child, .example tr > :first-child { text-align: left }
</style>
</head>
<body>
<h1>Impôt sur les revenus de 2023</h1>
<p>Revenu à retenir : Revenu net imposable</p>
<p>Cherchez la tranche de votre revenu en euros entiers, et calculez sa formule sans arrondir.</p>
<p>Arrondissez ensuite le résultat à l’euro le plus proche. À mi-chemin, arrondissez au-dessus.</p>
<h2>Célibataire</h2>
<table class="bands">
<tr><th>Revenu de</th><th>à</th><th>Impôt</th></tr>
<tr><td>0 €</td><td>15 000 €</td><td>0 €</td></tr>
<tr><td>15 001 €</td><td>et plus</td><td>revenu × 0,11 - 1 242,34 €</td></tr>
</table>
<h3>Sauts de l’impôt</h3>
<ul>
<li>Quand le revenu passe de 15 000 € à 15 001 €, l’impôt augmente de 408 € : il passe de 0 € à 408 €.</li>
</ul>
<h3>Quand gagner plus laisse moins</h3>
<ul>
<li>Quand le revenu passe de 15 000 € à 15 001 €, ce qui reste tombe de 15 000 € à 14 593 €. Il faut un revenu de 15 458 € pour compenser cette perte.</li>
</ul>
<h2>Couple, un enfant</h2>
<table class="bands">
<tr><th>Revenu de</th><th>à</th><th>Impôt</th></tr>
<tr><td>0 €</td><td>30 000 €</td><td>0 €</td></tr>
<tr><td>30 001 €</td><td>et plus</td><td>revenu × 0,11 - 3 105,85 €</td></tr>
</table>
<h3>Sauts de l’impôt</h3>
<ul>
<li>Quand le revenu passe de 30 000 € à 30 001 €, l’impôt augmente de 194 € : il passe de 0 € à 194 €.</li>
</ul>
<h3>Quand gagner plus laisse moins</h3>
<ul>
<li>Quand le revenu passe de 30 000 € à 30 001 €, ce qui reste tombe de 30 000 € à 29 807 €. Il faut un revenu de 30 218 € pour compenser cette perte.</li>
</ul>
<h2>Exemples de calcul</h2>
<h3>Célibataire</h3>
<table class="example">
<tr><th>Revenu net imposable</th><th>15 000 €</th><th>15 001 €</th></tr>
<tr><th>Nombre de parts</th><td>1</td><td>1</td></tr>
<tr><th>Impôt brut</th><td>407,66 €</td><td>407,77 €</td></tr>
<tr><th>Réduction</th><td>407,66 €</td><td>0 €</td></tr>
<tr><th>Impôt avant arrondi</th><td>0 €</td><td>407,77 €</td></tr>
</table>
<ul>
<li>Pour 15 000 €, le barème donne le montant fixe de 0 €, soit un impôt de 0 €.</li>
<li>Pour 15 001 €, le barème donne 15 001 € × 0,11 - 1 242,34 € = 407,77 €, soit un impôt de 408 €.</li>
</ul>
<h3>Couple, un enfant</h3>
<table class="example">
<tr><th>Revenu net imposable</th><th>30 000 €</th><th>30 001 €</th></tr>
<tr><th>Nombre de parts</th><td>2,5</td><td>2,5</td></tr>
<tr><th>Impôt brut</th><td>194,15 €</td><td>194,26 €</td></tr>
<tr><th>Réduction</th><td>194,15 €</td><td>0 €</td></tr>
<tr><th>Impôt avant arrondi</th><td>0 €</td><td>194,26 €</td></tr>
</table>
<ul>
<li>Pour 30 000 €, le barème donne le montant fixe de 0 €, soit un impôt de 0 €.</li>
<li>Pour 30 001 €, le barème donne 30 001 € × 0,11 - 3 105,85 € = 194,26 €, soit un impôt de 194 €.</li>
</ul>
</body>
</html>
