<!DOCTYPE html>
<html lang="fr">
<head>
<meta charset="utf-8">
<meta name="viewport" content="width=device-width, initial-scale=1">
<title>Impôt avec décote</title>
<style>
body { font-family: sans-serif; line-height: 1.4; max-width: 50em; margin: auto; padding: 1em }
h1, h2, h3 { color: #000091; break-after: avoid }
table { border-collapse: collapse; margin: 1em 0; break-inside: avoid }
th, td { border: 1px solid #bbb; padding: 0.3em 0.7em; text-align: right }
th { background: #f0f0fa }
.bands tr > :last-child, .example tr > :first-child { text-align: left }
</style>
</head>
<body>
<h1>Impôt avec décote</h1>
<p>Cherchez la tranche de votre revenu en euros entiers, et calculez sa formule sans arrondir.</p>
<p>Arrondissez ensuite le résultat à l’euro le plus proche. À mi-chemin, arrondissez au-dessus.</p>
<h2>Célibataire</h2>
<table class="bands">
<tr><th>Revenu de</th><th>à</th><th>Impôt</th></tr>
<tr><td>0 €</td><td>15 007 €</td><td>0 €</td></tr>
<tr><td>15 008 €</td><td>26 072 €</td><td>revenu × 0,159775 - 2 397,75 €</td></tr>
<tr><td>26 073 €</td><td>et plus</td><td>revenu × 0,11 - 1 100 €</td></tr>
</table>
<h2>Exemples de calcul</h2>
<h3>Célibataire</h3>
<table class="example">
<tr><th>Revenu</th><th>15 007 €</th><th>15 008 €</th></tr>
<tr><th>Impôt brut</th><td>550,77 €</td><td>550,88 €</td></tr>
<tr><th>Décote</th><td>550,78 €</td><td>550,73 €</td></tr>
<tr><th>Impôt avant arrondi</th><td>0 €</td><td>0,15 €</td></tr>
</table>
<ul>
<li>Pour 15 007 €, le barème donne le montant fixe de 0 €, soit un impôt de 0 €.</li>
<li>Pour 15 008 €, le barème donne 15 008 € × 0,159775 - 2 397,75 € ≈ 0,15 €, soit un impôt de 0 €.</li>
</ul>
<table class="example">
<tr><th>Revenu</th><th>26 072 €</th><th>26 073 €</th></tr>
<tr><th>Impôt brut</th><td>1 767,92 €</td><td>1 768,03 €</td></tr>
<tr><th>Décote</th><td>0,02 €</td><td>0 €</td></tr>
<tr><th>Impôt avant arrondi</th><td>1 767,90 €</td><td>1 768,03 €</td></tr>
</table>
<ul>
<li>Pour 26 072 €, le barème donne 26 072 € × 0,159775 - 2 397,75 € ≈ 1 767,90 €, soit un impôt de 1 768 €.</li>
<li>Pour 26 073 €, le barème donne 26 073 € × 0,11 - 1 100 € = 1 768,03 €, soit un impôt de 1 768 €.</li>
</ul>
</body>
</html>
