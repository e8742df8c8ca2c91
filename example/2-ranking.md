# The commonest words

The standard library can count each word for us.

```python define <<imports>>
from collections import Counter
```

After the total, we list the top three.

```python extend <<report>>
for word, count in Counter(words).most_common(3):
    <<print a row>>
```

```python define <<print a row>>
print(word, count)
```
