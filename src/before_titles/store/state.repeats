X_(è3KÛ£bU5¿¶9ßuë!„|Cþ¼z>”e.