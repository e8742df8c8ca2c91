# Drawing a chart

Drawing deserves a module of its own.

```python file <<chart.py>>
def bar(count):
    return "#" * count
```

```python extend <<imports>>
from chart import bar
```

Each row now has a bar in place of its number.

```python replace <<print a row>>
print(word.ljust(10), bar(count))
```
